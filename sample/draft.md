# Sensor Reports

A made-up draft, with some faults for the checker to find.

## 1. Reports

A report is a header line, followed by a line for each reading.

```abnf
report  = %s"REPORT" SP date CRLF 1*(reading CRLF)
reading = name "=" sum
name    = ALPHA *(ALPHA / DIGIT / "-")
```

```example valid +crlf
REPORT 2027-01-08
depth=12+3-1
heat=21,5
```

## 2. Values

```abnf
sum    = sum ("+" / "-") number / number
number = 1*DIGIT ["." 1*DIGIT]
list   = number "," list
```

## 3. Dates

```abnf
date  = 4DIGIT "-" month "-" 2DIGIT
month = "0" %x31-39 / "1" %x30-32
```

```example invalid date +each-line
2027-13-01
27-01-08
```
