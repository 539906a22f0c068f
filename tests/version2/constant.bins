BINSdd¡¡¡A~Zh