; A made-up standard, which links.md cites.
URI    = scheme "://" host
scheme = 1*ALPHA
host   = 1*(ALPHA / DIGIT / "-" / ".")
