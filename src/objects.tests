// Compares TypeScript's objects, whose fields go by name.
import server/scenarios
import ./command { filtered }

test "a field is compared with the one that has its name, or with none" with scenarios {
  log = """
    a.ts(1,7): error TS2322: Type '\{ to: Box<x>; }' is not assignable to type '\{ from: Box<y>; to: Box<z>; }'.
    a.ts(2,7): error TS2322: Type '\{ a: Box<x>; b: Box<y>; }' is not assignable to type '\{ b: Box<y>; readonly a?: Box<z>; }'.
    a.ts(3,7): error TS2322: Type '\{ a: Box<x>; }' is not assignable to type '\{ b: Box<y>; }'.

    """
  expect filtered(log) == """
    a.ts(1,7): error TS2322: Type '\{ to: Box<x>; }' is not assignable to type '\{ from: Box<y>; to: Box<z>; }'.
      differs in argument 1 of Box: x vs z
    a.ts(2,7): error TS2322: Type '\{ a: Box<x>; b: Box<y>; }' is not assignable to type '\{ b: Box<y>; readonly a?: Box<z>; }'.
      differs in argument 1 of Box: x vs z
    a.ts(3,7): error TS2322: Type '\{ a: Box<x>; }' is not assignable to type '\{ b: Box<y>; }'.

    """
}
