test "a fence's words give its kind, and an example's mark comes first" {
  (text, kind) = each(
    ("Example valid", Kind.example),
    ("md invalid", :example),
    ("abnf invalid", :example_or_rules),
    ("example valid abnf-rule", :example_or_rules),
    ("ABNF numbered", :rules),
    ("abnf9110", :nearly_rules),
    ("markdown abnf", :nearly_rules),
    ("Markdown", :markdown),
    ("md title", :markdown),
    ("text markdown", :other),
    ("", :other),
  )
  expect kind_of(Span { text, at: 0 }) == kind
}
