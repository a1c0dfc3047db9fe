// Each name has a `|` in front of its short form, if it has one.
fn as_shown(names: Str) -> Text {
  requests = names.words().map(name => PrefixRequest {
    whole: QualifiedForm { name: name.replace("|", "").bytes, has_brackets: false },
    short: QualifiedForm { name: (name.cut('|').1 else name).bytes, has_brackets: false },
  })

  contested = among(requests)
  requests
    .map(
      each => (if contested.has(each.short) { each.whole } else { each.short }).name.utf8_lossy()
    )
    .join(" ")
}

test as_shown {
  ""                       => ""
  "a.|X a.|X a.X b.|Y"     => "X X a.X Y"
  "a.|X b.|X a.|Y a.|X"    => "a.X b.X Y a.X"
  "a.|X X"                 => "a.X X"
  "a.|a.X a.|X"            => "a.X X"
  "a.|a.X a.|X a.X"        => "a.a.X X a.X"
  "a.|a.a.X a.|a.X a.|X X" => "a.a.a.X a.a.X a.X X"
}
