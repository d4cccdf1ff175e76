test "a path covers a file, or all that's below a folder, however it's spelled" {
  path = each("pay", "pay/cards", "pay/cards/views.py", "pay//./cards", ".")
  expect covers("{each("", "./")}{path}{each("", "/")}", "pay/cards/views.py")
}

test "it matches whole names, from the top of the folder" {
  expect not covers("pay", each("pay.py", "payroll/views.py", "tests/pay/views.py", "Pay/views.py"))
  expect not covers(each("pay/views", "views.py", "pay/views.py/run", ".pay", "*"), "pay/views.py")
}

test "one that's empty or absolute, or that goes up, covers nothing" {
  expect not covers(each("", "/", "/pay", "..", "../pay", "pay/.."), "pay/views.py")
}

test "a file is covered by any of the paths, or if there are none" {
  expect Coverage {}.has("search.py")
  teams = Coverage { paths: ["pay", "cart.py"] }
  expect teams.has("pay/views.py") and teams.has("cart.py") and not teams.has("search.py")
}
