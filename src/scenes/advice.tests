// The timing and the advice that commands print.
import server/scenarios { CommandResult, run_command, start_command, wait }
import ../main { before_new, failure, propose, with_show }
import ../views
import ./observing { takes }

test "every command counts a part that's running long" with scenarios {
  with_show(() => {
    playout = start_command("six play --manual")
    playout.type_text("go\n")  // Only the Enter counts.
    wait(1m)
    expect takes(playout) == "0:00 headlines"
    expect run_command("six show").stdout.contains("\nto ads: 1:00 over; ")
    expect propose("drop weather").stdout().starts_with("to ads: 1:00 over; ")
  })
}

test "no fill is advised for a block that will start late" with scenarios {
  plan = """
    story a 2:00
    break ads 0:30 at 1:00
    story b 1:00
    story x 0:30 optional floated
    end at 3:00
    """

  before_new(plan, () => {
    expect run_command("six new plan") == CommandResult {
      stdout: """
        STATE    SLUG  LENGTH  BACKTIME  NOTES
        open     a       2:00     -1:00
        open     ads     0:30      1:00  == fixed ==
        open     b       1:00      2:00
        open     end     0:00      3:00  == fixed ==
        floated  x       0:30            optional

        to ads: 1:00 over; no optional story can be cut
        to end: 0:30 over; no optional story can be cut

        """,
    }
  })
}

test "what a block's cuts leave over is carried down the show, and nothing else is" with scenarios {
  plan = """
    story a 2:00
    story p 0:20 optional
    break ads 0:30 at 1:00
    story b 1:00
    story q 0:10 optional
    break promo 0:30 at 3:00
    story c 1:00
    story x 0:30 optional floated
    story y 0:10 optional floated
    end at 5:10
    """

  before_new(plan, () => {
    expect run_command("six new plan") == CommandResult {
      stdout: """
        STATE    SLUG   LENGTH  BACKTIME  NOTES
        open     a        2:00     -1:20
        open     p        0:20      0:40  optional
        open     ads      0:30      1:00  == fixed ==
        open     b        1:00      1:50
        open     q        0:10      2:50  optional
        open     promo    0:30      3:00  == fixed ==
        open     c        1:00      4:10
        open     end      0:00      5:10  == fixed ==
        floated  x        0:30            optional
        floated  y        0:10            optional

        to ads: 1:20 over; cut p and it's still 1:00 over
        to promo: 0:40 over; cut q and it's still 0:30 over
        to end: 0:10 under; unfloat y to be on time

        """,
    }

    expect run_command("six retime a 1:25") == CommandResult {
      stdout: """
        to ads: 0:45 over; cut p and it's still 0:25 over
        to promo: 0:05 over; cut q to be 0:05 under
        to end: 0:40 under; unfloat x y to be on time

        """,
    }

    timings = """
      to ads: 0:20 over; cut p to be on time
      to promo: 0:20 under; unfloat y to be 0:10 under
      to end: 0:40 under; unfloat x to be 0:10 under

      """

    expect run_command("six retime a 1:00") == CommandResult { stdout: timings }

    // Once p is next it can't be cut, so its block's overrun is carried.
    on_air = """
      to ads: 0:20 over; no optional story can be cut
      to promo: on time
      to end: 0:40 under; unfloat x y to be on time

      """

    expect run_command("six play --manual", input: "\n") == CommandResult {
      ..failure(3, "the input ended before the show did"),
      stdout: "     standing by with a next\n{views.indent(timings)}0:00 TAKE a\n{views.indent(on_air)}",
    }
  })
}
