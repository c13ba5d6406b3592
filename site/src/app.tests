import test_tabs { css, open_tab }
import ./driving { go_to, heading, judge, open_with, paste_lists, pick, pills, queue }

with test_tabs

test "a first visit opens on a pair from an invented family" {
  tab = open_tab("/")
  expect tab.texts(css(".pair .prefix")) == ["a-", "lə-"]
  expect pills(tab) == ["new", "new", "new", "new"]
}

const readme: Str = embed "../../README.md"

test "README.md's example runs as it's shown" {
  (_, from_example) = readme.cut_text("```csv\n")
  (example, _) = (from_example else panic("README.md has an example")).cut_text("```")
  tab = open_tab("/")
  paste_lists(tab, example)
  expect queue(tab) == ["water", "fish"] and tab.texts(css(".queue .score")) == ["43", "27"]
  tab.click("Related")
  expect tab.texts(css(".tally")) == ["m : m 1", "ɛ : ɛɛ 1", "ʔ : k 1", "u : ∅ 1"]
  expect heading(tab) == "‘fish’" and pills(tab) == ["new", "new", "new", "1× seen"]
}

test "two stems are lined up with whole sounds, and without their prefixes" {
  tab = open_with(["hoe mu-ŋgwánda e-kán"])
  expect tab.texts(css(".pair .prefix")) == ["mu-", "e-"]
  expect tab.texts(css(".sounds .tile")) == ["ŋgw", "k", "á", "á", "nd", "n", "a", "∅"]
  expect tab.texts(css(".sounds abbr")) == ["C1", "V1", "C2", "V2"]
  expect tab.texts(css(".fit b")) == ["{(3 * 40 + 2 * 60 + 3 * 40 + 15) / 9}"]
}

test "each verdict teaches the next pair, and outlasts a reload" {
  tab = open_with(["bow tak lag", "ear tuk lug", "ash tam lam", "oil tak lug"])
  expect heading(tab) == "‘ash’"
  tab.click("Related")
  expect heading(tab) == "‘bow’" and pills(tab) == ["1× seen", "1× seen", "new"]
  tab.click("Related")
  tab.reload()
  expect heading(tab) == "‘ear’" and pills(tab) == ["2× regular", "new", "1× seen"]
}

test "a borrowed or unrelated pair teaches nothing" {
  tab = open_with(["ash tam lam", "bow tak lag"])
  tab.click(each("Borrowed", "Unrelated"))
  expect heading(tab) == "‘bow’" and pills(tab) == ["new", "new", "new"]
}

test "a pair that's put off comes round again" {
  tab = open_with(["ash tam lam", "bow tak lag"])
  tab.click("Later")
  expect heading(tab) == "‘bow’"
  tab.click("Later")
  expect heading(tab) == "‘ash’"
}

test "a double click gives one verdict" {
  tab = open_with(["ash tam lam", "bow tak lag", "sky bi mu"])
  tab.double_click("Related")
  expect heading(tab) == "‘bow’"
}

test "a verdict that has turned irregular comes back, with the reason" {
  tab = open_with([
    "tea ti ti related",
    "bow tak lag related",
    "ear tuk lug related",
    "ash tom lom",
  ])
  tab.click("Related")
  expect tab.is_visible("1 earlier verdict is back for a second look.")
  expect heading(tab) == "‘tea’" and pills(tab) == ["irregular", "new"]
  expect tab.texts(css(".kind")) == ["Second look · You ruled this related"]
  expect tab.texts(css(".remarks li"))
    == ["t : t is irregular, since 3 other pairs have t : l there."]
  tab.click("3 other pairs")
  expect tab.texts(css(".witnesses small")) == ["bow", "ear", "ash"]
}

test "a rejected pair comes back once it's regular, and can be rejected for good" {
  tab = open_with([
    "ash tam lam unrelated",
    "bow tak lag related",
    "ear tum lum related",
    "fat mam mam",
  ])
  tab.click("Related")
  expect heading(tab) == "‘ash’"
  expect tab.texts(css(".remarks li"))
    == ["Since your verdict, every sound of this pair has become regular."]

  // Even with its sounds parted by hand, the verdict settles the pair.
  tab.click("t, sound 1 in Ama")
  tab.click("l, sound 1 in Bele")
  tab.click(each("Unrelated", "Borrowed"))
  expect tab.is_visible("The queue is empty")
}

test "the queue is reranked, and says how far each pair moved" {
  tab = open_with(["bow tak lag", "ear tuk lug", "cow pob pɔb", "ash tok log", "sky bi mu"])
  expect queue(tab) == ["cow", "bow", "ear", "ash", "sky"]
  expect tab.texts(css(".queue .score")) == ["55", "33", "33", "33", "10"]
  judge(tab, "bow", "Related")
  expect queue(tab) == ["ear", "ash", "cow", "sky"]
  expect tab.texts(css(".queue .score")) == ["71", "71", "55", "10"]
  expect tab.texts(css(".queue .news")) == ["▲1", "▲1", "▼2"]
  expect tab.texts(css(".outcome p, .outcome li"))
    == ["tak ~ lag ruled related.", "2 pairs moved up the queue."]
  tab.click("Related")
  expect tab.texts(css(".outcome li")) == ["Now regular: t : l (C1), k : g (C2)."]
}

test "a relative with another meaning joins the queue" {
  tab = open_with([
    "bow tak lag related",
    "ear tuk lug related",
    "sun tam mi",
    "day bo lam",
    "fat mam mam related",
    "egg kum kum",
  ])
  tab.click("Related")
  expect tab.is_visible("1 pair with different meanings joined it.")
  expect heading(tab) == "‘sun / day’"
    and tab.texts(css(".kind")) == ["Proposed from the sounds alone"]
  expect pills(tab) == ["2× regular", "2× regular", "2× regular"]
}

test "the end of the queue sums up" {
  tab = open_with(["bow tak lag related", "ear tuk lug related", "sky bi mu"])
  tab.click("Unrelated")
  expect tab.is_visible("You ruled 2 of 3 pairs related, and found 2 regular correspondences.")
  expect open_with([]).is_visible("Nothing to compare")
}

test "the help explains the method and lists the keys" {
  tab = open_tab("/")
  tab.click("How it works")
  expect tab.texts(css(".standings dt")) == ["regular", "seen", "new", "irregular"]
  expect tab.texts(css("dl.shortcuts dt"))
    == ["Related", "Borrowed", "Unrelated", "Later", "Undo", "Redo"]
}

test "every screen fits a phone, and opening a pair scrolls to it" {
  set_time_limit(2m)
  tab = open_tab("/")
  tab.resize(375, 700)
  for _ in 0..4 { tab.click("Related") }
  for screen in ["Correspondences", "Verdicts", "Sets", "Words", "Queue"] {
    go_to(tab, screen)
    expect not tab.overflows_horizontally(css("html"))
  }

  expect not tab.overflows_horizontally(css(".aligned"))
  pick(tab, tab.texts(css(".queue small"))[2])
  expect tab.is_focused(css(".pair"))
}

test "clicking and typing at random breaks nothing" {
  set_time_limit(3m)
  tab = open_with([
    "tea ti ti related",
    "bow mu-tak lag related",
    "ear tuk lug borrowed",
    "ash tom lom",
    "sky bi mu",
  ])
  tab.run_random_steps(120)
}
