// Returns the departure that an arrival connects with in an hour's cycle, and the wait for it.
fn train_after(arrival: Int, least_wait: Int) -> (Int, Int) {
  connection = first_connection(arrival, [12, 32, 52], least_wait, 60)
  (connection.departure, connection.wait)
}

test "a train is passed over only if it leaves before the least wait is up" {
  expect train_after(10, least_wait: each(0, 1, 2)) == (12, 2)
  expect train_after(10, least_wait: each(3, 22)) == (32, 22)
  expect train_after(12, least_wait: 0) == (12, 0)
  expect train_after(12, least_wait: 1) == (32, 20)
}

test "a least wait may end in the next cycle, or many cycles later" {
  expect train_after(50, least_wait: each(3, 10, 22)) == (12, 22)
  expect train_after(55, least_wait: 18) == (32, 37)
  expect train_after(12, least_wait: 60) == (12, 60)
  expect train_after(10, least_wait: 603) == (32, 622)
}
