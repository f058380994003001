// A file that hangs holds nothing else up.
import server/scenarios { reload_config, set_disk_fault, wait, write_file }
import /src/fake_upstream { World }
import /src/sample_lists { June, june_inserted, june_unknown, never_expires }
import ./helpers/any_server {
  ask, expect_clean_stop, last_list_taken, list_comes, lists_taken, times_logged,
}
import ./helpers/following_server { Setup, ask_at, request_times, wait_until, with_upstream }
import ./helpers/local_server { confirm, offset, wait_for_date, with_list }

with scenarios, World = fake_upstream.new_world()

test "while a file hangs, clients are answered and SIGTERM works, and afterward it's read" {
  file = each("leaps", "confirmed")
  with_list(june_unknown, "2027-03-01T00:00:00Z", () => {
    confirm()
    set_disk_fault(:stalled(file))
    for _ in 0..20 {
      wait(1s)
      expect ask().is_synchronized()
    }

    set_disk_fault(:ok)
    wait_for_date("2027-03-01T00:00:30Z")
    list_comes(june_inserted)
    confirm()
    expect lists_taken() == 1 and times_logged("the clock was confirmed") == 2
    set_disk_fault(:stalled(file))
    wait(2s)
    expect_clean_stop(2s)
  })
}

test "while the list hangs, the upstream is asked, clients are answered and SIGTERM works" {
  with_upstream(Setup { options: "--upstream-interval 1s" }, () => {
    wait_until(500ms)
    set_disk_fault(:stalled("leaps"))
    for seconds in 1..=20 { expect ask_at(seconds * 1s + 500ms).is_synchronized() }
    expect request_times() == List.filled_by(21, seconds => seconds * 1s)
    expect_clean_stop(2s)
  })
}

type FileAct = hang_list | hang_confirmation | recover | new_list | check | hang_up
type FileActs = List<FileAct> where it.size <= 12

test "whenever a file hangs, clients are answered, and each file is read once it can be" (
  acts: FileActs,
) {
  with_list(never_expires, "2027-03-01T00:00:00Z", () => {
    confirm()
    var hanging: Str? = none, list: June? = none, checked: Moment? = none
    for index, act in acts + [:recover] {
      match act {
        :hang_list => hanging = "leaps"
        :hang_confirmation => hanging = "confirmed"
        :recover => hanging = none
        :new_list => {
          list = June.all[index % 3]
          write_file("leaps", June.all[index % 3].list())
        }
        :check => {
          checked = Clock.now().round_down(1s)
          write_file("confirmed", "{Clock.now().round_down(1s)}")
        }
        :hang_up => reload_config([])
      }

      set_disk_fault(if hanging is some(file) { :stalled(file) } else { :ok }, optional: true)
      for _ in 0..5 {
        wait(1s)
        expect offset() == 0s
      }

      if hanging != "leaps" { expect last_list_taken() == list }
      if hanging != "confirmed" and checked is some(date) {
        expect times_logged("the clock was confirmed at {date}") == 1
      }
    }
  })
}
