// Compares rustc's `(dyn A + 'static)` with a plain `dyn A`.
import server/scenarios
import ./command { filtered }

test "a closure's parameter isn't compared with its result" with scenarios {
  log = """
    error[E0308]: mismatched types
      = note: expected reference `&dyn Fn(Vec<i32>) -> Vec<String>`
                 found reference `&(dyn Fn(Vec<u8>) -> Vec<String> + 'static)`

    """
  expect filtered(log) == """
    let $1 = Vec<String>
    error[E0308]: mismatched types
      = note: expected reference `&dyn Fn(Vec<i32>) -> $1`
                 found reference `&(dyn Fn(Vec<u8>) -> $1 + 'static)`
      differs in argument 1 of Vec: i32 vs u8

    """
}

test "the mismatch between two boxed closures stays in view" with scenarios {
  log = """
    error[E0308]: mismatched types
      = note: expected struct `Box<(dyn Fn(Vec<String>) -> Result<String, i32> + 'static)>`
                 found struct `Box<dyn Fn(Vec<String>) -> Result<String, u8>>`

    """
  expect filtered(log) == """
    let $1 = Fn(Vec<String>)
    error[E0308]: mismatched types
      = note: expected struct `Box<(dyn $1 -> Result<String, i32> + 'static)>`
                 found struct `Box<dyn $1 -> Result<String, u8>>`
      differs in argument 2 of Result: i32 vs u8

    """
}
