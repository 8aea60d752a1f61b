// Scenes in which an area manager accepts all the waiting returns at once.
import calls { ExportCall, Seen }
import tasks
import server/scenarios { TestClient, anonymous, checkpoint, day, move_clock, wait }
import ../share/figures { Sales }
import ../share/trading { month_of }
import ./area { london, set_up_area }
import ./branches { change_branch, long_open }
import ./main { play }
import ./people { invited }
import ./returns { Sheet, entry_of, handing_in, read_sheet }
import ./review { as_it_is }
import ./sales_return

// Ann manages all the branches, and Zoe is an area manager. `ids` are by the branch's name.
data Orchard { ann: TestClient, zoe: TestClient, zoe_id: Text, ids: Map<Text, Text> }

const november = "2026-11"
const december = "2026-12"

const takings: List<(Text, Sales, Sales)> = [
  ("Ash", 1_000, 1_100), ("Birch", 2_000, 2_100), ("Cedar", 3_000, 4_500), ("Damson", 4_000, 3_900),
]

const the_four: List<(Text, Text)> = [
  ("Birch", november),
  ("Ash", december),
  ("Birch", december),
  ("Cedar", december),
]

// It's January 2027. `the_four` are waiting, Damson's December is sent back, and the rest accepted.
fn orchard() -> Orchard {
  move_clock(day * -50)
  admin = set_up_area(london(november))
  ((ann, ann_id), (zoe, zoe_id)) = (invited("ann"), invited("zoe", :area_manager))
  var ids = Map<Text, Text>()
  for (name, earlier, later) in takings {
    id = admin.send(Server.branches.add(long_open(name, [ann_id])))
    _ = ann.send(handing_in(id, november, entry_of(earlier, 25)))
    _ = ann.send(handing_in(id, december, entry_of(later, 25)))
    if name != "Birch" { zoe.send(Server.review.accept(as_it_is(zoe, id, november))) }
    if name == "Damson" {
      zoe.send(Server.review.send_back(as_it_is(zoe, id, december), "Low."))
    }

    ids[name] = id
  }

  Orchard { ann, zoe, zoe_id, ids }
}

fn Orchard.id(self, name: Str) -> Text { copy (@ids.get(name) else panic("no such branch")) }
fn Orchard.sheet(self, name: Str, month: Str) -> Sheet { read_sheet(@zoe, @id(name), month) }

fn Orchard.sheets(self) -> List<Sheet> {
  takings.flat_map(((name, _, _)) => [@sheet(name, november), @sheet(name, december)])
}

// The call for all that's on the list now.
fn Orchard.accepting_all(self) -> ExportCall<Int> {
  Server.review.accept_all(Seen.of(@zoe.send(Server.review.waiting()).map(sheet => sheet.version)))
}

fn Orchard.correcting_cedar(self) -> ExportCall<sales_return.Entry?> {
  handing_in(@id("Cedar"), december, entry_of(45_000, 25), was: entry_of(4_500, 25))
}

test "each return gains one line and keeps its figures, and nothing else changes or is mailed"
    with scenarios {
  play(() => {
    scene = orchard()
    (before, since) = (scene.sheets(), checkpoint())
    wait(1h)
    expect scene.zoe.send(scene.accepting_all()) == 4
    for i, sheet in scene.sheets() {
      if before[i].standing != :missing(:waiting) {
        expect sheet == before[i]
        continue
      }

      [first, second] = sheet.history else panic("it doesn't have two lines")
      expect sheet.entry == before[i].entry and sheet.standing.figures() == sheet.entry?.figures
      expect [first] == before[i].history
      expect second.name == "zoe" and second.action == :accepted
      expect 1h <= second.at - first.at < 61m
    }

    wait(1h)
    expect since.outgoing_calls("").is_empty()
  })
}

test "a branch manager and a visitor can't accept all" with scenarios {
  play(() => {
    scene = orchard()
    before = scene.sheets()
    for call in [scene.accepting_all(), Server.review.accept_all(Seen.of([]))] {
      expect scene.ann.send(call) fails e and e.kind is :forbidden
      expect anonymous().send(call) fails e and e.kind is :signed_out
    }

    expect scene.sheets() == before
  })
}

type Meanwhile = corrected | accepted | sent_back | first_month_moved

test "nothing is accepted if one of the returns has changed, or left the list" with scenarios {
  play(() => {
    scene = orchard()
    (call, cedar) = (scene.accepting_all(), as_it_is(scene.zoe, scene.id("Cedar"), december))
    match each(Meanwhile.all) {
      :corrected => _ = scene.ann.send(scene.correcting_cedar())
      :accepted => scene.zoe.send(Server.review.accept(cedar))
      :sent_back => scene.zoe.send(Server.review.send_back(cedar, "High."))
      :first_month_moved => _ = set_up_area(london(december))
    }

    expect scene.zoe.send(call) fails e and e.code == "changed_elsewhere"
    _ = set_up_area(london(november))
    for (name, month) in the_four[..3] {
      expect scene.sheet(name, month).standing == :missing(:waiting)
    }
  })
}

test "a return that arrives after the list was shown stays waiting" with scenarios {
  play(() => {
    scene = orchard()
    call = scene.accepting_all()
    _ = scene.ann.send(
      handing_in(scene.id("Damson"), december, entry_of(5), was: entry_of(3_900, 25))
    )
    expect scene.zoe.send(call) == 4
    expect scene.sheet("Damson", december).standing == :missing(:waiting)
  })
}

test "a list that names a return twice, or one that isn't waiting, is refused whole"
    with scenarios {
  play(() => {
    scene = orchard()
    (before, ash) = (scene.sheets(), scene.sheet("Ash", december).version)
    expect scene.zoe.send(Server.review.accept_all(Seen.of([ash, ash]))) fails e
      and e.code == "changed_elsewhere"
    for other in [scene.sheet("Ash", november), scene.sheet("Damson", december)] {
      expect scene.zoe.send(Server.review.accept_all(Seen.of([ash, other.version]))) fails e
        and e.kind is :forbidden
    }

    expect scene.sheets() == before
  })
}

test "accepting all is no way round the rule on one's own branch or figures" with scenarios {
  play(() => {
    scene = orchard()
    change_branch(scene.zoe, scene.id("Cedar"), branch => branch.manager_ids.push(scene.zoe_id))
    expect scene.zoe.send(scene.accepting_all()) fails e and e.kind is :forbidden
    _ = scene.zoe.send(scene.correcting_cedar())
    change_branch(scene.zoe, scene.id("Cedar"), branch => _ = branch.manager_ids.pop())
    expect scene.zoe.send(scene.accepting_all()) fails e and e.kind is :forbidden
    expect scene.zoe.send(Server.review.waiting_count()) == 4
  })
}

test "of two who accept all and one who corrects, all at once, just one succeeds" with scenarios {
  set_time_limit(5m)
  play(() => {
    scene = orchard()
    ((meg, _), call) = (invited("meg", :area_manager), scene.accepting_all())
    statuses = simulate(only: [], () => tasks.map_index(3, who => match who {
      0 => scene.zoe.post_call(call).status()
      1 => meg.post_call(call).status()
      else => scene.ann.post_call(scene.correcting_cedar()).status()
    }))

    expect statuses.count(status => status == 200) == 1 and statuses.all(status => status < 500)
    sheets = the_four.map(((name, month)) => scene.sheet(name, month))
    if statuses[2] == 200 {
      expect sheets.all(sheet => sheet.standing == :missing(:waiting))
    } else {
      expect sheets.all(sheet => sheet.standing is :accepted(_) and sheet.history.size == 2)
      expect sheets[3].entry == entry_of(4_500, 25)
    }
  })
}
