// The whole page, used at random. Each part's own tests are beside it.
import test_tabs
import ./driver { four_pieces, open_on, open_order, set_lines }
import ./helpers { job }

with test_tabs

test "random use never breaks the page" {
  set_time_limit(240s)
  tab = open_on(job(each(:read, :mark), "20 1/4", start: 1))
  tab.run_random_steps(40)
}

test "random use never breaks an order" {
  set_time_limit(240s)
  tab = open_order(four_pieces())
  if each(false, true) { set_lines(tab, "24 15/16, 36 3/4, 52 7/16, 68 3/8") }
  tab.run_random_steps(40)
}
