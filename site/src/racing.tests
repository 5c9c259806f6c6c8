// Links to one stone that are opened together, so that each tab saves before it hears of the
// others.
import test_tabs { css, open_blank_tab }
import ./attempt { Progress }
import ./grid { Layer, Plane }
import ./planting { copy_save, plant_save }
import ./playing {
  estimate, loaf_link, notices, open_still, other_link, refusal, saw_at, under_way,
}
import ./samples { loaf_cuts }

with test_tabs

test "of two links that are opened together, the one that loses says so" {
  set_time_limit(120s)
  (loser, winner) = (open_still(loaf_link), open_still(other_link, browser: "other"))
  copy_save(winner, loser)
  copy_save(loser, winner)
  expect notices(loser) == under_way and notices(winner).is_empty()
  estimate(loser, "26")
  expect loser.texts(css(".bars .sampling .amount")) == ["27.0%"] and notices(loser).is_empty()
}

fn sawn_at(layers: [Layer]) -> Progress {
  Progress { number: 4, planes: layers.map(layer => Plane { ..loaf_cuts()[0], layer }) }
}

fn started_by_link(layers: [Layer]) -> Progress {
  Progress { ..sawn_at(layers), retries: 1, is_practice: true, is_linked: true }
}

// The cuts of other links. The third has those of `loaf_link`, in another order.
const rivals: List<List<Layer>> = [[-10, 12, 25], [-5, 0, 5], [25, -20, 3], [-20, 3, 20]]

test "whatever a tab finds and then hears, it has its link's faces or says that it couldn't" {
  set_time_limit(240s)
  found = each<Progress?>(
    none,
    Progress { ..sawn_at([1, 2, 4]), estimate: 30 },
    Progress { ..sawn_at([3, 25, -20]), estimate: 30 },
    started_by_link([-20, 3, 25]),
    started_by_link([1, 2, 4]),
  )
  is_damaged = each(false, true)
  tab = open_blank_tab()
  tab.set_reduced_motion(true)
  if found is some(progress) { plant_save(tab, progress) }
  tab.visit(if is_damaged { "{loaf_link}0" } else { loaf_link })
  for layers in rivals {
    plant_save(tab, started_by_link(layers))
    expect tab.value("Percent green") == ""
    has_its_faces = not is_damaged and layers.sorted() == [-20, 3, 25]
    expected: List<Text> = if is_damaged { [refusal] } else { under_way }
    expect notices(tab) == if has_its_faces { [] } else { expected }
  }
}

test "a tab that only hears of the winner once it's finished still says that its link lost" {
  set_time_limit(120s)
  tab = open_still(loaf_link)
  plant_save(tab, Progress { ..started_by_link([-10, 12, 25]), estimate: 26 })
  expect tab.texts(css(".bars .sampling .amount")) == ["27.0%"] and notices(tab) == [refusal]
}

test "a link that has served isn't called unused when its stone moves on" {
  set_time_limit(120s)
  (watcher, tab) = (open_still(loaf_link), open_still(loaf_link))
  estimate(tab, "26")
  if each(false, true) {
    _ = open_still(other_link)
  } else {
    tab.visit(loaf_link)
    watcher.click("Try this stone again")
    saw_at(watcher, 0)
  }

  for shown in [watcher, tab] {
    expect shown.count(css(".bars")) == 0 and notices(shown).is_empty()
  }
}
