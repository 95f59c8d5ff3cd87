// The tabs take turns to store the doodle. A tab reads its own copy of the storage, which isn't
// brought up to date while it's busy. So only in its turn can it trust what it reads.
import browser

// Whether this tab still has the turn in which it last stored.
pub live is_mine = hold_while_news_spreads.running

// Any news that was on its way to this tab has come when `work` is run.
pub fn take_one(work: fn()) {
  _ = await run_locked(work) catch _ {
    // With no lock, the best that can be done is to let in the news that's waiting.
    await sleep(1ms)
    work()
  }
}

data NoLocks {}

fn run_locked(work: fn()) {
  if not navigator.supports("locks") { fail NoLocks {} }
  _ = await navigator.locks.request("doodle", _ => {
    work()
    await until not @is_mine
  })
}

// A turn lasts until what was stored in it has had time to reach the other tabs.
pub action hold_while_news_spreads() {
  restart if running

  await sleep(100ms)
}
