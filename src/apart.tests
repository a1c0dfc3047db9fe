import ./message

// Says whether the check passes once each part of `marked` that's between two `@` is cut out.
fn passes(marked: Str) -> Bool {
  var whole = "", shorter = "", removed = List<Span>()
  for index, part in marked.split('@').list() {
    if index % 2 == 0 {
      shorter += part
    } else {
      removed.push(Span { start: whole.size, end: whole.size + part.size })
    }

    whole += part
  }

  holds(message.read(whole).tree, removed, message.read(shorter).tree)
}

test passes {
  "vec<a@, alloc<a>@> vec<b@, alloc<b>@>" => true
  "vec<a@, G@> vec< a@, G @>"             => true
  "vec<a@, G@> vec<a, G>"                 => true
  "vec<a@, G@> A<vec<a>@, B@>"            => false
  "A<vec<a@, G@>> B<vec<a@, H@>*>"        => false
  "vec<a@, G@> vec< a >"                  => false
  "vec<a-@, G@>"                          => false
}
