# The MOVE Command

A made-up draft that extends imap.abnf.

```abnf
command-select =/ move
move           = "MOVE" SP mailbox
```

```example valid command +crlf
a1 MOVE foo
```
