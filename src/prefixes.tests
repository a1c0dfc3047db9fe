test "a prefix is words, each followed by `::` or a dot" {
  expect is_valid(each("std::", "std::__cxx11::", "java.util.", "_::", "a1.B::c."))
  expect not is_valid(each("", "boost", "std:", "std:::", "::", ".", "::std::", "a..", "a::b"))
  expect not is_valid(each("1a::", "a::2.", "größe::", "a$::", "a-b.", " a::", "a:: ", "A<B>::"))
}

fn left_of(name: Str) -> Str {
  name[longest(["app::db::", "app::", "db::", "java."], name)..]
}

test left_of {
  "app::Key"       => "Key"
  "app::db::Row"   => "Row"
  "app::dbx::Page" => "dbx::Page"
  "app::app::Key"  => "app::Key"
  "app::db"        => "db"
  "app::db::<"     => "db::<"
  "app::Élan"      => "Élan"
  "app::$_0"       => "$_0"
  "app::"          => "app::"
  "app.Key"        => "app.Key"
  "myapp::Key"     => "myapp::Key"
  "lib::app::Key"  => "lib::app::Key"
  "java.8"         => "java.8"
}
