BINS	@q<Ó