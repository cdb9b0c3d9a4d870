; A made-up standard, which move.md extends.
command        = tag SP command-select CRLF
command-select = "CLOSE" / "COPY" SP mailbox
mailbox        = 1*ALPHA
tag            = 1*(ALPHA / DIGIT)
