fn outlined(text: Str) -> Text { outline(text)?.utf8_lossy() else "unbalanced" }

test outlined {
  "A<B<c> > f(d[1], e) \{g}"   => "A<     > f(       ) \{ }"
  "auto f(a->b) -> C<d>"       => "auto f(    ) -> C< >"
  "cooperator<T> operators<T>" => "cooperator< > operators< >"
  "f(Box<T)"                   => "unbalanced"
  "f(T>)"                      => "unbalanced"
  "f(T"                        => "unbalanced"
  "f)T("                       => "unbalanced"
  "A<(N > 3)>"                 => "unbalanced"
}

test "the signs of an operator aren't brackets" {
  sign = each("<", "<<", "<=", "<<=", "<=>", ">", ">>", ">=", ">>=", "->", "->*", "()", "[]", " <")
  expect outlined("operator{sign}(T)") == "operator{sign}( )"
  expect outlined("A<T>::operator{sign} <T>(T)") == "A< >::operator{sign} < >( )"
}

test "a bracket may come straight after an operator" {
  expect outlined("operator==<T>(T) operator><T>(T)") == "operator==< >( ) operator>< >( )"
}

test "only the brackets that are picked are blanked" {
  expect blank_inside("f(A<g(b)>*)", rest => rest[0] == '<')?.utf8_lossy() == "f(A<    >*)"
}
