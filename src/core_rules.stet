// The core rules of RFC 5234, which any file may use without defining them.
import ./abnf { Expr }
import ./faults { Span }

// None of these names another, so a file that redefines one doesn't change the rest.
const definitions = """
  ALPHA  = %x41-5A / %x61-7A
  BIT    = "0" / "1"
  CHAR   = %x01-7F
  CR     = %x0D
  CRLF   = %x0D.0A
  CTL    = %x00-1F / %x7F
  DIGIT  = %x30-39
  DQUOTE = %x22
  HEXDIG = %x30-39 / %x41-46 / %x61-66
  HTAB   = %x09
  LF     = %x0A
  LWSP   = *([%x0D.0A] (%x20 / %x09))
  OCTET  = %x00-FF
  SP     = %x20
  VCHAR  = %x21-7E
  WSP    = %x20 / %x09
  """

const bodies: Map<Text, Expr> = Map.of(
  abnf.read(definitions.lines().map(text => Span { text, at: 0 })).definitions,
  rule => (abnf.key(rule.name.text), rule.body else panic("a core rule is valid")),
)

pub spec fn body_of(name: Str) -> Expr? {
  opaque
  bodies.get(name.lower_ascii())
}

pub fn find(name: Str) -> read Expr? {
  claim result == body_of(name)

  bodies.get(abnf.key(name))
}

expect bodies.size == 16

expect abnf.read(definitions.lines().map(text => Span { text, at: 0 })).definitions
  .all(rule => rule.mentions.is_empty())
