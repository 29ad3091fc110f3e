// The warning on a permit whose breakers another crew relies on too.
