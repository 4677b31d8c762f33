// Waiting for an open page to show what someone else has done.
import server/scenarios { wait }

// A page follows the server's changes, and its slowest queries are run again every 2 seconds.
pub fn let_pages_catch_up() { wait(3s) }
