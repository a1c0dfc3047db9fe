expect dollars_for("$_0 $$ 1") == 1
expect dollars_for("Outer$1") == 2
expect dollars_for("$$2 $1") == 3
