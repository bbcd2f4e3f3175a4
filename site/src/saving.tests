import test_tabs { css, open_tab }
import ./player { drift_to }

with test_tabs

test "a dream outlasts a browser that's killed just after it was won" {
  tab = open_tab("/")
  drift_to(tab, "cash")
  on_disk = tab.stored(:local, "diary")
  drift_to(tab, "case space comet")

  // A test can't kill the browser. This is what that does to :local, which is written out lazily.
  tab.store(:local, "diary", on_disk, is_heard: false)
  tab.reload()
  expect tab.texts(css(".vision .name")).join(" ") == "RENT CASH CASE SPACE COMET"
}

test "a release that kept the diary in :local can't overwrite the one that's kept now" {
  tab = open_tab("/")
  drift_to(tab, "cash case space comet")
  plan = `{"nag":"leak","earlier":[],"dream":"ocean"}`
  tab.store(:local, "diary", `{"tonight":{"number":2,"plan":` + plan + `}}`)
  tab.reload()
  expect tab.is_visible("Night 1") and tab.count(css(".dreamscape")) == 1
}
