# Links

A made-up draft that cites a rule of uri.abnf.

```abnf
link = 1*ALPHA "=" <host, see [URI], Section 3.2.2> [";" host]
host = "primary" / "backup"
```

```example valid
next=a.example;backup
```
