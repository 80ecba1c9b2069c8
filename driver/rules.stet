// The rules that a louver keeps in every block, whatever its motor does.

part of louver

// A louver as the rules see it.
pub spec type State {
  pub readonly span: Span,
  pub readonly books: Books,
  pub readonly status: Status,
  pub readonly drive: Drive,
  pub readonly end_stops: Int,
  pub readonly started_at: Int,
  pub readonly survey: Survey?,
  goal: Goal,
  tries: [u8; 2],
  visit: Visit,
  waited_blocks: Int,
  is_hunting: Bool,
  glide: Glide,
}

pub spec fn Louver.state(self) -> State {
  State {
    span: @span,
    books: @ledger.books(),
    status: @status,
    drive: @drive,
    end_stops: @end_stops,
    started_at: @started_at,
    survey: @survey,
    goal: @goal,
    tries: @tries,
    visit: @visit,
    waited_blocks: @waited_blocks,
    is_hunting: @is_hunting(),
    glide: @glide,
  }
}

// The state after it has slept through some blocks, in which these ripples were counted.
pub spec fn State.plus(self, counts: Counts, blocks: Int) -> State {
  State {
    ..self,
    books: @books.plus(counts),
    waited_blocks: @waited_blocks + if @is_waiting() { blocks } else { 0 },
  }
}

spec fn State.is_waiting(self) -> Bool { @status is :moving and @drive is :off }

// What a louver made of one block's report. `was` already has that block's counts in its books.
pub spec data Step { was: State, report: Report, now: State }

pub spec fn Step.keeps_rules(self, scale: Scale) -> Bool {
  @keeps_span(scale)
    and @keeps_survey()
    and @keeps_books()
    and @heeds_obstruction()
    and @knows_late_stop()
    and @heeds_taps()
    and @switches_safely()
    and @marks_start()
    and @keeps_goal()
    and @ends_in_line(scale)
    and @times_wait(scale)
    and @spends_no_try_waiting()
}

// The end that it was being driven toward, if it stalled.
pub spec fn Step.stalled_toward(self) -> End? {
  if @report.alarm is some(:stall) { heading_of(@was.drive) } else { none }
}

// Says that it stalled near the end that it was heading for. With no position, that has to be the
// second stall of a sweep.
pub spec fn Step.is_end_stop(self) -> Bool {
  books = @was.books
  @stalled_toward() is some(end)
    and books.is_at_stop(end, @was.span)
    and (books.standing is :known or (books.standing is :provisional and end is :closed))
}

spec fn Step.is_past_window(self) -> Bool {
  heading_of(@was.drive) is some(end)
    and (@was.books.position() - @was.span.position_of(end)) * end.sign > @was.span.window
}

// Says that a measurement has just succeeded, which it can only do at its fourth stall.
pub spec fn Step.is_measured(self) -> Bool {
  @was.survey is some(survey)
    and survey.stalls == 3
    and @stalled_toward() is some(:closed)
    and @now.status is :idle
}

// A span only changes in two ways. A measurement that succeeds gives it any travel that's allowed.
// And homing gives the nominal travel an error if the motor is worn, and may if it isn't. That
// error stays until the louver is measured, and a restart accepts it.
pub spec fn Step.keeps_span(self, scale: Scale) -> Bool {
  if @is_measured() {
    scale.allows(@now.span)
  } else if @is_end_stop() and @was.books.standing is :provisional and @was.span == scale.nominal {
    least = if @report.is_worn { min(@was.books.uncertainty, @was.span.travel) } else { 0 }
    @now.span == Span { ..@was.span, travel_error: @now.span.travel_error }
      and least <= @now.span.travel_error <= max(@was.span.travel, @was.span.travel_error)
  } else {
    @now.span == @was.span
  }
}

// Only a command starts a measurement. It goes on for as long as the louver is moving, and counts
// each stall once.
pub spec fn Step.keeps_survey(self) -> Bool {
  match @now.survey {
    none => @was.survey is none or @now.status is not :moving
    some(now) => @was.survey is some(was)
      and if @stalled_toward() is none { now == was } else { now.stalls == was.stalls + 1 }
  }
}

// An end stop or a measurement starts the books again, and an overrun or an unclear stall drops
// them. Nothing else touches them but an obstruction, and the count of taps.
pub spec fn Step.keeps_books(self) -> Bool {
  if (@is_end_stop() or @is_measured()) and @stalled_toward() is some(end) {
    seated = Books {
      standing: :known,
      reference: @now.span.position_of(end),
      observed: 0,
      inferred: 0,
      uncertainty: @now.span.at_stop + @now.span.travel_error,
      drift: @now.span.at_stop,
      obstructions: if end is :open {
        [@was.books.obstructions[0], none]
      } else {
        [none, @was.books.obstructions[1]]
      },
      inching: Inching {},
    }

    @now.books == seated and @now.end_stops == @was.end_stops + 1 and @now.status is not :obstructed
  } else {
    @now.end_stops == @was.end_stops
      and if @was.books.standing is :known {
        @now.books.differs_only_by_taps(@was.books)
          or @stalled_toward() is not none
          or (@is_past_window()
            and @now.status is (:overran | :lost_track)
            and @now.books.standing is :unknown)
      } else {
        @now.books.standing is not :known
      }
  }
}

pub spec fn Step.is_unclear_stall(self) -> Bool {
  @stalled_toward() is some(end) and @was.books.is_stall_unclear(end, @was.started_at, @was.span)
}

// Only a louver that has been inched loses track, and it does at any stall that's unclear. Short of
// a stall, a move has to finish for its taps to be cleared.
pub spec fn Step.heeds_taps(self) -> Bool {
  (was, now) = (@was.books.inching, @now.books.inching)
  (if @is_unclear_stall() { @now.status is :lost_track })
    and (if @was.status is :moving and @now.status is :lost_track {
      was != Inching {} and @now.books.standing is :unknown
    })
    and if @stalled_toward() is none and @now.books.standing is :known {
      now.taps >= min(was.taps, most_taps + 1) or @now.status is (:idle | :off_target)
    }
}

// Any other stall but the stop is an obstruction. It cuts the power, and never renews the
// reference.
pub spec fn Step.heeds_obstruction(self) -> Bool {
  if @stalled_toward() is some(end)
      and @was.books.standing is :known
      and not @was.books.is_at_stop(end, @was.span)
      and not @is_unclear_stall() {
    @now.status is :obstructed
      and @now.drive is :off
      and @now.books.has_met_obstruction(@was.books, end, @was.started_at, @was.span)
  }
}

// Nothing can be in the way beyond a stop, so a stall there, within the window, mends the position.
pub spec fn Step.knows_late_stop(self) -> Bool {
  if @stalled_toward() is some(end)
      and @was.books.standing is :known
      and @was.books.inching.taps <= most_taps
      and -@was.span.window <= @was.books.gap_to(end, @was.span) <= 0 {
    @now.status is not :obstructed and @now.books.gap_to(end, @was.span) == 0
  }
}

// Only a command sets a louver moving. Its motor is started once it's still and has its turn, and
// no sooner. It's never reversed, and is cut off on an alarm or if it's going the wrong way.
pub spec fn Step.switches_safely(self) -> Bool {
  (@was.status is :moving or @now.status == @was.status) and match heading_of(@was.drive) {
    none => if @report.is_settled and @report.has_turn {
      not @now.is_waiting()
    } else {
      @now.drive is :off
    }
    some(heading) => {
      must_cut = @report.alarm is not none or (@was.goal is :seat(end) and end != heading)
      @now.drive is :off or (@now.drive == @was.drive and not must_cut)
    }
  }
}

// A try's start is where the louver was when its motor was switched on.
pub spec fn Step.marks_start(self) -> Bool {
  if @now.drive is not :off {
    @now.started_at == if @was.drive is :off { @was.books.position() } else { @was.started_at }
  }
}

// A louver never changes where it's going, except to turn back in a sweep. One that's sent to a
// stop only ends idle by reaching it.
pub spec fn Step.keeps_goal(self) -> Bool {
  turns_back = @was.books.standing is not :known
    and (@now.goal == :seat(:closed) or (@was.survey is not none and @now.goal == :seat(:open)))
  (if @now.status is :moving { @now.goal == @was.goal or turns_back })
    and (if @was.goal is :seat(end) and @now.status is :idle {
      (@is_end_stop() or @is_measured()) and @stalled_toward() == end
    })
}

// A move to an angle only ends idle at its target, and with little drift unless it has visited a
// stop. Only reaching a stop counts as a visit.
pub spec fn Step.ends_in_line(self, scale: Scale) -> Bool {
  (if @was.goal is :reach(target) and @now.status is :idle {
    (@now.books.position() - target).abs() <= 2
      and Int.of(target - @was.books.reference) is some(distance)
      and (@now.books.drift <= scale.most_drift(@was.span, distance) or @was.visit is :done)
  }) and (if @now.visit is :done { @was.visit is :done or @now.end_stops > @was.end_stops })
}

// Each block that leaves a louver moving with its motor off is counted, unless it's being held
// back. It ends as `not_still` when that count would pass the limit, and no sooner.
pub spec fn Step.times_wait(self, scale: Scale) -> Bool {
  (was, now) = (@was.waited_blocks, @now.waited_blocks)
  (if not @now.is_waiting() {
    now <= was
  } else if @is_held_back() {
    now == was
  } else {
    now == was + 1 and now <= scale.wait_blocks
  })
    and if @was.status is :moving and @now.status is :not_still {
      not @is_held_back() and was >= scale.wait_blocks
    }
}

// Waiting uses up no try and begins no visit. The only fault of a louver that's still is that it
// has had all its tries.
pub spec fn Step.spends_no_try_waiting(self) -> Bool {
  if @was.is_waiting() {
    (if @now.is_waiting() { @now.tries == @was.tries and @now.visit == @was.visit })
      and if @report.is_settled and @now.status is not (:moving | :idle) {
        @now.status is :off_target and @was.tries[0] + @was.tries[1] == max_tries
      }
  }
}

spec fn Step.is_held_back(self) -> Bool { @report.is_settled and not @report.has_turn }

// The power is cut in the very block in which a louver overruns, or has to coast to its target.
pub spec fn Step.cuts_in_time(self, scale: Scale) -> Bool {
  if heading_of(@was.drive) is some(heading) and @now.drive is not :off {
    (@report.is_held or not @is_past_window())
      and if @was.goal is :reach(target) and @was.visit is not :under_way {
        remaining = (target - @was.books.position()) * heading.sign - Int(@was.is_hunting)
        is_short_of(remaining, @was.glide.coast(heading), @report.pace, scale.free_ripples)
      }
  }
}

// All that one block did to a louver, asleep or awake. `counts` is what the counter found in it,
// and `is_exact` says that the distances that the waker compared were small enough for floats.
pub spec data Block { was: State, counts: Counts, report: Report, now: State, is_exact: Bool }

pub spec fn Block.step(self) -> Step {
  Step { was: @was.plus(@counts, 0), report: @report, now: @now }
}

pub spec fn Block.keeps_rules(self, scale: Scale) -> Bool {
  is_plausible(@counts, @was.drive, @report)
    and @step().keeps_rules(scale)
    and if @is_exact { @step().cuts_in_time(scale) }
}

// No block takes away doubt or drift. A ripple is only observed in a driven motor, at most once a
// sample, and a motor that reads as still doesn't move at all.
pub spec fn is_plausible(counts: Counts, drive: Drive, report: Report) -> Bool {
  counts.doubt >= 0
    and counts.drift >= 0
    and counts.observed.abs() <= (if drive is :off { 0 } else { block_size })
    and if report.is_settled { counts.observed == 0 and counts.inferred == 0 }
}
