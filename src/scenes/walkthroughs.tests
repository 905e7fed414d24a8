// Whole shows, with all that each command prints.
import server/scenarios { CommandResult, run_command }
import ../main { before_new, failure }
import ../samples { with_spares }
import ../views

test "a show of over an hour is planned, changed, started and resumed" with scenarios {
  plan = """
    # The long edition
    story lead 20:00 intro 0:30
    story otter 5:00 optional
    story cats 5:00 optional   # as long as otter

    story court 25:00
    break ads 2:00 at 52:00
    story sport 10:00
    end at 1:05:00

    """

  before_new(plan, () => {
    expect run_command("six new plan") == CommandResult {
      stdout: """
        STATE  SLUG   LENGTH  BACKTIME  NOTES
        open   lead    20:30     -3:30  with 0:30 intro
        open   otter    5:00     17:00  optional
        open   cats     5:00     22:00  optional
        open   court   25:00     27:00
        open   ads      2:00     52:00  == fixed ==
        open   sport   10:00     55:00
        open   end      0:00   1:05:00  == fixed ==

        to ads: 3:30 over; cut cats to be 1:30 under
        to end: 1:00 under

        """,
    }

    timings = "to ads: 7:00 over; cut moose cats to be 1:30 under\nto end: 1:00 under\n"
    expect run_command("six insert moose 3:00 --intro 0:30 --optional --after lead")
      == CommandResult { stdout: timings }
    expect run_command("six drop cats --confirm", input: "n\n") == CommandResult {
      ..failure(1, "refused: the change wasn't confirmed"),
      stdout: "to ads: 2:00 over; cut moose to be 1:30 under\nto end: 1:00 under\nMake this change? [y/N] ",
    }

    expect run_command("six log")
      == CommandResult { stdout: "UTC  CLOCK  CUE  PLANNED  RAN  NOTES\n" }

    // Once moose is next, otter has to go instead.
    on_air = "     to ads: 7:00 over; cut otter cats to be 3:00 under\n     to end: 1:00 under\n"
    expect run_command("six play --manual", input: "\n") == CommandResult {
      ..failure(3, "the input ended before the show did"),
      stdout: "     standing by with lead/intro next\n{views.indent(timings)}0:00 TAKE lead/intro\n{on_air}",
    }

    expect run_command("six play --manual") == CommandResult {
      ..failure(3, "the input ended before the show did"),
      stdout: "     resuming with lead/intro on air\n{on_air}",
    }

    expect run_command("six insert lead 0:10 --before end")
      == failure(1, `refused: "lead" is already in the running order`)
  })
}

test "stories are floated, traded and brought back through a show, with advice at each step"
    with scenarios {
  before_new(with_spares, () => {
    expect run_command("six new plan") == CommandResult {
      stdout: """
        STATE    SLUG     LENGTH  BACKTIME  NOTES
        open     lead       0:30     -0:20
        open     fire       1:10      0:10  with 0:10 intro
        open     panda      0:40      1:20  optional
        open     ads        1:00      2:00  == fixed ==
        open     weather    1:00      3:45
        open     end        0:00      4:45  == fixed ==
        floated  otter      0:25            optional
        floated  cats       0:20            with 0:05 intro, optional
        floated  chess      0:45            optional

        to ads: 0:20 over; cut panda to be 0:20 under
        to end: 0:45 under; unfloat otter cats to be on time

        """,
    }

    expect run_command("six float panda") == CommandResult {
      stdout: """
        to ads: 0:20 under; unfloat cats to be on time
        to end: 0:45 under; unfloat chess to be on time

        """,
    }

    expect run_command("six float weather cats") == failure(1, `refused: "cats" is floated`)
    expect run_command("six unfloat chess --for fire") == CommandResult {
      stdout: """
        to ads: 0:45 under; unfloat otter cats to be on time
        to end: 0:45 under; unfloat panda to be 0:05 under
        required but floated: fire

        """,
    }

    expect run_command("six play --manual", input: "\n\n") == CommandResult {
      ..failure(3, "the input ended before the show did"),
      stdout: """
             standing by with lead next
             to ads: 0:45 under; unfloat otter cats to be on time
             to end: 0:45 under; unfloat panda to be 0:05 under
             required but floated: fire
        0:00 TAKE lead
        0:00 TAKE chess
             to ads: 1:15 under
             to end: 0:45 under; unfloat otter cats to be on time
             required but floated: fire

        """,
    }

    expect run_command("six unfloat otter --before ads")
      == failure(1, "refused: too late: playout has locked the place before ads")

    timings = "to ads: 1:15 under\nto end: 0:25 over; no optional story can be cut\n"
    expect run_command("six unfloat fire --after ads --confirm", input: "y\n")
      == CommandResult { stdout: "{timings}Make this change? [y/N] {timings}" }
    expect run_command("six drop cats weather") == CommandResult {
      stdout: "to ads: 1:15 under\nto end: 0:35 under; unfloat otter to be 0:10 under\n",
    }

    expect run_command("six play").exit_code == 0
    expect run_command("six log").stdout.ends_with("\nnever aired: otter panda\n")
  })
}

const three_blocks = """
  story lead 0:30
  story fire 1:00 intro 0:10
  story panda 0:20 optional
  break ads 1:00 at 2:00
  story weather 1:00
  break promo 0:30 at 4:30
  story sport 0:45
  story otter 0:30 optional floated
  story cats 0:40 optional floated
  story court 1:00 floated
  end at 6:00
  """

test "stories are retimed before and during a show, with advice at each step" with scenarios {
  before_new(three_blocks, () => {
    expect run_command("six new plan") == CommandResult {
      stdout: """
        STATE    SLUG     LENGTH  BACKTIME  NOTES
        open     lead       0:30      0:00
        open     fire       1:10      0:30  with 0:10 intro
        open     panda      0:20      1:40  optional
        open     ads        1:00      2:00  == fixed ==
        open     weather    1:00      3:30
        open     promo      0:30      4:30  == fixed ==
        open     sport      0:45      5:15
        open     end        0:00      6:00  == fixed ==
        floated  otter      0:30            optional
        floated  cats       0:40            optional
        floated  court      1:00

        to ads: on time
        to promo: 0:30 under; unfloat otter to be on time
        to end: 0:15 under
        required but floated: court

        """,
    }

    expect run_command("six retime fire 1:15") == CommandResult {
      stdout: """
        to ads: 0:15 over; cut panda to be 0:05 under
        to promo: 0:30 under; unfloat otter to be on time
        to end: 0:15 under
        required but floated: court

        """,
    }

    expect run_command("six retime cats 0:10 --intro 0:05") == CommandResult {
      stdout: """
        to ads: 0:15 over; cut panda to be 0:05 under
        to promo: 0:30 under; unfloat otter to be on time
        to end: 0:15 under; unfloat cats to be on time
        required but floated: court

        """,
    }

    expect run_command("six retime ads 0:30") == failure(1, `refused: "ads" is a fixed break`)

    timings = """
      to ads: on time
      to promo: 0:30 under; unfloat otter to be on time
      to end: 0:15 under; unfloat cats to be on time
      required but floated: court

      """

    expect run_command("six retime fire 0:50 --intro 0:20 --confirm", input: "y\n")
      == CommandResult { stdout: "{timings}Make this change? [y/N] {timings}" }
    expect run_command("six play --manual", input: "\n") == CommandResult {
      ..failure(3, "the input ended before the show did"),
      stdout: "     standing by with lead next\n{views.indent(timings)}0:00 TAKE lead\n",
    }

    later = """
      to ads: on time
      to promo: 0:15 under; unfloat cats to be on time
      to end: 0:15 under
      required but floated: court

      """

    expect run_command("six retime weather 1:15") == CommandResult { stdout: later }
    expect run_command("six show") == CommandResult {
      stdout: """
        STATE    SLUG     LENGTH  BACKTIME  NOTES
        ON AIR   lead       0:30
        NEXT     fire       1:10      0:30  with 0:20 intro
        open     panda      0:20      1:40  optional
        open     ads        1:00      2:00  == fixed ==
        open     weather    1:15      3:15
        open     promo      0:30      4:30  == fixed ==
        open     sport      0:45      5:15
        open     end        0:00      6:00  == fixed ==
        floated  otter      0:30            optional
        floated  cats       0:15            with 0:05 intro, optional
        floated  court      1:00

        {later}
        """,
    }
  })
}
