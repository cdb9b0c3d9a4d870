#!/bin/sh
# Runs the built program, $PROGRAM, on drafts that are far larger or more awkward than real ones.
set -eu

# Prints the text $1, $2 times over.
repeat() { awk -v text="$1" -v count="$2" 'BEGIN { while (count-- > 0) printf "%s", text }'; }

# Prints a chain of $1 rules in which each uses the next as $2 says, with %d for that one's number.
chain() {
  awk -v count="$1" -v use="$2" 'BEGIN {
    for (i = 0; i < count; i++) printf "r%d = " use "\n", i, i + 1
    printf "r%d = SP\n", count
  }'
}

# Writes draft.md, with the rules in the file "rules" and the valid example in the file "example".
write_draft() {
  { echo '~~~abnf'; cat rules; echo '~~~'; echo '~~~example valid'; cat example; printf '\n~~~\n'; } > draft.md
}

# Usage: expect_report SUMMARY [TEXT] [--OPTION ...]
# Checks draft.md. The report has to have the text and end with the summary, and the exit code has
# to go with that.
expect_report() {
  summary=$1 text=''
  shift
  case ${1-} in '' | --*) ;; *) text=$1; shift ;; esac
  case $summary in *'no faults') expected_code=0 ;; *) expected_code=1 ;; esac

  code=0
  timeout 30 "$PROGRAM" draft.md "$@" > out || code=$?
  if [ "$code" != "$expected_code" ] || [ "$(tail -n 1 out)" != "$summary" ] || ! grep -qF -- "$text" out; then
    echo "expected '$summary' and '$text', but got exit code $code and:"
    head -c 500 out
    echo ...
    tail -n 1 out
    exit 1
  fi
}

# Left recursion, with a slip after a million characters.
echo 'list = list "," ALPHA / ALPHA' > rules
{ repeat 'a,' 500000; printf '?,a'; } > example
write_draft
expect_report '1 rule, 1 example: 1 fault' 'draft.md:5:1000001: '

# Right recursion.
echo 'list = ALPHA ["," list]' > rules
{ repeat 'a,' 2000; printf a; } > example
write_draft
expect_report '1 rule, 1 example: no faults'

# As many readings as there can be.
echo 'tree = tree tree / "a" / ""' > rules
repeat a 300 > example
write_draft
expect_report '1 rule, 1 example: no faults'

# One character more than a large count allows.
echo 'line = 1*99998ALPHA' > rules
repeat a 99999 > example
write_draft
expect_report '1 rule, 1 example: 1 fault' 'at character 99999, "a"'

# A chain of 20,000 rules.
awk 'BEGIN { for (i = 0; i < 20000; i++) printf "r%d = \"a\" r%d\n", i, i + 1; print "r20000 = \"\"" }' > rules
repeat a 20000 > example
write_draft
expect_report '20,001 rules, 1 example: no faults'

# The deepest nesting that's allowed.
{ printf 'deep = '; repeat '*[SP ' 999; printf SP; repeat ']' 999; echo; } > rules
printf '   ' > example
write_draft
expect_report '1 rule, 1 example: no faults'

# A long list with a spare comma, and one element more than a large list allows.
echo 'list = #ALPHA' > rules
{ repeat 'a, ' 300000; printf ',a'; } > example
write_draft
expect_report '1 rule, 1 example: 1 fault' 'draft.md:5:900001: '
echo 'list = 2#99998ALPHA' > rules
{ repeat 'a,' 99998; printf a; } > example
write_draft
expect_report '1 rule, 1 example: 1 fault' 'at character 199996, ","'

# The deepest nesting of lists.
{ printf 'deep = '; repeat '#["(" ' 999; printf DIGIT; repeat ' ")"]' 999; echo; } > rules
{ repeat '(' 999; printf 1; repeat ')' 998; printf ', ())'; } > example
write_draft
expect_report '1 rule, 1 example: no faults'

# A chain of large counts.
printf ' ' > example
{ echo 'start = SP / "!" r0'; chain 8000 '1000000000r%d'; } > rules
write_draft
expect_report '8,002 rules, 1 example: no faults'

# Long chains of each kind of use, with rules defined after they're used and before.
for use in 'r%d' '1*(SP r%d)' 'SP (SP (SP r%d / start endless) / endless)'; do
  for order in cat tac; do
    { echo 'start = SP / "!" r0 / endless'; echo 'endless = endless'; chain 150000 "$use" | $order; } > rules
    write_draft
    expect_report '150,003 rules, 1 example: 1 fault'
  done
done

# One rule with many parts.
awk 'BEGIN {
  printf "start = SP / \"!\""
  for (i = 0; i < 150000; i++) printf " r%d", i
  for (i = 0; i < 150000; i++) printf "\nr%d = SP\n", i
}' > rules
write_draft
expect_report '150,001 rules, 1 example: no faults'

# One rule with many additions before its definition.
awk 'BEGIN { for (i = 0; i < 200000; i++) printf "start =/ \"%d\"\n", i; print "start = SP" }' > rules
write_draft
expect_report '1 rule, 1 example: no faults'

# One long line with many faults.
{ printf 'start = SP'; repeat ' / x' 10000; repeat ' ; comment' 500000; echo; } > rules
write_draft
expect_report '1 rule, 1 example: 10,000 faults'

# Many blank lines in a deep list.
{ printf '~~~abnf\na = SP\n~~~\n'; repeat '- ' 300000; echo a; repeat '\n' 300000; } > draft.md
expect_report '1 rule, 0 examples: no faults'

# Long lines of list markers that end as a horizontal rule would, in an ignored block and outside it.
markers() { repeat '- ' 1000000; echo 'a -'; }
{ printf '~~~abnf\na = SP\n~~~\n~~~\n'; markers; echo '~~~'; markers; } > draft.md
expect_report '1 rule, 0 examples: no faults'

# Many fences in an ignored block, many elements, and a long tag.
{
  printf '~~~abnf\na = SP\n~~~\n~~~\n'; repeat '> - ```abnf\n' 100000; echo '~~~'
  repeat '<figure><artwork type=abnf/>\n' 100000
  printf '<artwork'; repeat ' a = ">" "' 500000; echo '/>'
} > draft.md
expect_report '1 rule, 0 examples: 200,000 faults'

# A chain of citations that goes back and forth between two standards, and then closes in a circle.
printf '~~~abnf\na = SP / <r0, [A]>\n~~~\n~~~example valid\n \n~~~\n' > draft.md
chain 75000 '<r%d, see [B]>' > a.abnf
chain 75000 '<r%d, see [A]>' > b.abnf
expect_report '1 rule, 1 example: no faults' --with A=a.abnf --with B=b.abnf
{ chain 75000 '<r%d, see [B]>' | sed '$d'; echo 'r75000 = r0'; } > a.abnf
expect_report '1 rule, 1 example: 75,001 faults' --with A=a.abnf --with B=b.abnf

# A draft that adds to each of its base's many rules.
chain 100000 'r%d' > base.abnf
{ echo '~~~abnf'; chain 100000 '"%d"' | sed 's|=|=/|'; printf '~~~\n~~~example valid\n99999\n~~~\n'; } > draft.md
expect_report '100,001 rules, 1 example: no faults' --with BASE=base.abnf --extends BASE

# Many standards in a circle, each with a fault.
printf '~~~abnf\na = <a, [S0]>\n~~~\n' > draft.md
awk 'BEGIN {
  for (i = 0; i < 2000; i++) {
    file = "s" i ".abnf"
    printf "a = <a, [S%d]>\n", (i + 1) % 2000 > file
    close(file)
    printf "--with S%d=%s\n", i, file
  }
}' > options
expect_report '1 rule, 0 examples: 2,001 faults' $(cat options)

# Many elements that are left open.
{ printf '~~~abnf\na = SP\n~~~\n'; repeat '<artwork\n/>\n' 100000; } > draft.md
expect_report '1 rule, 0 examples: 100,000 faults'

# Many comments that are left open, and many indented elements.
{ printf '~~~abnf\na = SP\n~~~\n'; repeat '<!--\n' 100000; echo '-->'; repeat '\t<pre>\n' 100000; } > draft.md
expect_report '1 rule, 0 examples: 199,999 faults'

# Many blocks with no words that end in an element, and one with a deep list and many open elements.
{
  printf '~~~abnf\na = SP\n~~~\n'; repeat '~~~\n<pre>\n~~~\n</pre>\n' 100000
  echo '~~~'; repeat '- ' 300000; echo a; repeat '\n' 300000; repeat '<pre>\n' 300000
  printf '~~~\n</pre>\n'
} > draft.md
expect_report '1 rule, 0 examples: 100,001 faults'

# An odd number of rows in indented code, after its rules.
{ printf '\t~~~abnf\n\ta = SP\n\t~~~\n'; repeat '\t~~~\n' 300001; } > draft.md
expect_report '1 rule, 0 examples: 1 fault'

# A standard in which many rules have no `=`, and each leads to the next.
printf '~~~abnf\na = <r0, [S]>\n~~~\n' > draft.md
chain 100000 'r%d' | tr -d = > s.abnf
expect_report '1 rule, 0 examples: 100,001 faults' --with S=s.abnf
