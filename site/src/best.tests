import page { StorageArea }

// One browser's storage, which all of a test's tabs share.
type FakeStorage { texts: Map<Text, Text> = Map(), is_full: Bool = false }

FakeStorage is Storage {
  fn get(self, _area: StorageArea, name: Str) -> Text? { @texts.get(name) }

  fn set(edit self, _area: StorageArea, name: Str, value: Str?) -> Bool {
    if not @is_full { @texts[name] = value else "" }
    not @is_full
  }

  forward set_if_unchanged, keys, get_file, set_file, files
}

fn store(text: Str) { _ = Storage.set(:local, key, text) }

// Returns whether the card would call it a new best.
fn Best.finish(edit self, points: Score) -> Bool { is_new_best(points, @enter(points)) }

test "only a higher score is a new best, and it's there at the next visit"
    with Storage = FakeStorage {} {
  store("1200")
  var tab = Best()
  expect not tab.finish(1200) and not tab.finish(900) and Best().score == 1200
  expect tab.finish(1201) and Best().score == 1201
}

test "a tab that has missed another's save doesn't replace it" with Storage = FakeStorage {} {
  store("1200")
  var stale = Best(), other = Best()
  expect other.finish(1300)
  expect not stale.finish(1250)
  expect stale.score == 1300 and Best().score == 1300
}

test "if two tabs' saves cross, the higher is put back" with Storage = FakeStorage {} {
  var tab = Best()
  tab.enter(1300)
  store("1250")
  tab.catch_up()
  expect tab.score == 1300 and Best().score == 1300
}

test "nonsense or an impossible score is no best" with Storage = FakeStorage {} {
  store(each("9999", "1521", "-1", "12.5", "", "null", "nonsense", "99999999999999999999999"))
  var tab = Best()
  expect tab.score is none
  expect tab.finish(0) and Best().score == 0
}

test "a best that can't be saved lasts for the visit" with Storage = FakeStorage { is_full: true } {
  var tab = Best()
  expect tab.finish(1520) and not tab.finish(900)
  tab.catch_up()
  expect tab.score == 1520 and Best().score is none
}

type Tab = first | second | third
type Step = finish(Tab, Score) | hear(Tab) | reload(Tab)

test "however tabs take turns, the best is the highest result of any" (steps: List<Step>)
    with Storage = FakeStorage {} {
  var tabs = [Best(), Best(), Best()], results = List<Score>()
  for step in steps {
    match step {
      :finish(tab, points) => {
        expect tabs[Int(tab)].finish(points) == results.all(earlier => points > earlier)
        results.push(points)
      }
      :hear(tab) => tabs[Int(tab)].catch_up()
      :reload(tab) => tabs[Int(tab)] = Best()
    }

    expect Best().score == results.max()
  }
}
