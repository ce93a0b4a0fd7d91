// A model of the spec, which shares nothing with the program. Its world is small, so that many
// amendments are accepted: two hauls, and three species of which the last isn't on the slip.
import server/scenarios { power_loss, run_command }
import ./helpers { first_tow, ok, on_laptop, second_tow, start_logbook }

type Fish = cod | haddock | ling
type Which = Int where 0 <= it <= 1
type Amount = Int where 0 <= it <= 60

type Edit =
  | move(source: Which, Fish, Amount)
  | reclassify(Which, wrong: Fish, right: Fish, Amount)
  | set(Which, Fish, Amount)

type Request { first: Edit, second: Edit?, then_power_fails: Bool }
type Step = Int where 0 <= it < 12

// Makes an edit to the weights, and returns it as an option. A weight may become negative.
fn make_edit(
  edit hauls: [[Int; 3]; 2],
  edit named: [Bool; 2],
  versions: [Int; 2],
  change: Edit,
) -> Text {
  names = [0, 1].map(at => "{at + 1}.{versions[at]}")
  match change {
    :move(source, fish, kg) => {
      hauls[source][Int(fish)] -= kg
      hauls[1 - source][Int(fish)] += kg
      named = [true, true]
      "--move {names[source]} {names[1 - source]} {fish.name}={kg}"
    }
    :reclassify(at, wrong, right, kg) => {
      hauls[at][Int(wrong)] -= kg
      hauls[at][Int(right)] += kg
      named[at] = true
      "--reclassify {names[at]} {wrong.name}={kg} {right.name}"
    }
    :set(at, fish, kg) => {
      hauls[at][Int(fish)] = kg
      named[at] = true
      "--set {names[at]} {fish.name}={kg}"
    }
  }
}

test "amendments match a simple model" (requests: [Request; 12], stale_step: Step) with scenarios {
  on_laptop(() => {
    start_logbook("25")
    _ = ok("haul {first_tow} cod=40 haddock=20 ling=9")
    _ = ok("haul {second_tow} cod=35 haddock=25")
    _ = ok("slip --buyer Quay cod=70 haddock=50")
    var hauls = [[40, 20, 9], [35, 25, 0]], versions = [1, 1]
    for index, request in requests {
      var after = hauls, named = [false, false], options = "", is_possible = true
      names_old_versions = index == stale_step
      given = if names_old_versions { [versions[0] - 1, versions[1] - 1] } else { versions }

      for change in [some(request.first), request.second].filter_map(edit_or_none => edit_or_none) {
        options += " " + make_edit(edit after, edit named, given, change)
        if change is :reclassify(_, wrong, right, _) and wrong == right { is_possible = false }
        if after.any(haul => haul.any(kg => kg < 0)) { is_possible = false }
      }

      is_accepted = is_possible
        and not names_old_versions
        and [0, 1].all(at => not named[at] or after[at] != hauls[at])
        and (after[0][0] + after[1][0] - 70).abs() * 100 <= 70 * 25
        and (after[0][1] + after[1][1] - 50).abs() * 100 <= 50 * 25
      result = run_command("trip amend --by Ann --reason r{index}{options}")
      expect result.exit_code == if is_accepted { 0 } else { 1 }
      if is_accepted {
        hauls = after
        for at in 0..2 {
          if named[at] { versions[at] += 1 }
        }
      }

      if request.then_power_fails { power_loss() }
      shown = ok("show").lines().map(line => line.words().list().map(word => Text(word)))
      for at in 0..2 {
        expect shown[at + 1][0] == "{at + 1}.{versions[at]}"
        caught = Fish.all
          .filter(fish => hauls[at][Int(fish)] > 0)
          .map(fish => "{fish.name}={hauls[at][Int(fish)]}")
        expect shown[at + 1][5..].join(" ")
          == if caught.is_empty() { "nothing" } else { caught.join(" ") }
      }
    }
  })
}
