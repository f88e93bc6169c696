// What the desk's commands have in common. Each one's own tests are under its subject.
import server/scenarios { run_command }
import ./scene { apply_after, output_of, refusal, with_drive }

test "the desk is told of its mistakes" with scenarios {
  with_drive(() => {
    _ = apply_after(0)
    expect run_command("claim B9") == refusal("B9 isn't on notice or in holding")
    expect run_command("bounced N9") == refusal("there's no notice N9")
    expect run_command("away ann 2027-02-02 2027-02-01")
      == refusal("the absence ends before it starts")
    expect run_command("away ' ' 2027-02-01 2027-02-01")
      == refusal("a member's name can't be blank")
    expect run_command("away ann 2027-02-30 2027-03-01").exit_code == 2
    expect run_command("back ann") == refusal("ann has announced no absence after today")
    expect output_of("away anne 2027-02-01 2027-02-01").contains("Check the name")
  })
}
