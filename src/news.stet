// What's announced on a doorstep, and how each visitor catches up with it.
part of state

const max_news_kept = 100  // for each doorstep

// The news is saved with the change that it tells of, so everyone hears it in the same order.
fn State.save(edit self, code: Str, take house: House, events: [Event], now: Moment) {
  proved require doorstep.climax_comes_last(events)
  claim @houses.row(code) is some(saved)
    and identical(saved.doorstep, (old house).doorstep)
    and saved.latches == (old house).latches
  claim every other: Text { other == code or is_untouched(old self, self, other) }
  claim keepsakes_gain(
    old self,
    self,
    code,
    (old house).doorstep,
    doorstep.answers_in(events).map(answer => answer.note),
  )
  claim follows_missed_marks(
    old self,
    self,
    code,
    (old house).doorstep,
    doorstep.answers_in(events),
  )

  for i, event in events {
    invariant identical(house.doorstep, (old house).doorstep) and identical(@houses, old @houses)
    invariant if i == events.size and events.last() is some(:revealed(answers)) {
      keepsakes_gain(old self, self, code, house.doorstep, answers.map(answer => answer.note))
        and follows_missed_marks(old self, self, code, house.doorstep, answers)
        and every other: Text { other == code or is_untouched(old self, self, other) }
    } else {
      identical(@keepsakes, old @keepsakes) and identical(@missed, old @missed)
    }

    @news.insert((code, house.news_count), announcer.announce(house.doorstep, event))
    @news.remove((code, house.news_count - max_news_kept))
    house.news_count += 1
    if event is :revealed(answers) { @file_keepsakes(code, house.doorstep, answers) }
  }

  house.last_used = now
  @houses.put(code, house)
}

// A doorstep that has been swept away counts as news, so that its visitors find out.
pub fn State.has_news_for(self, visitor: Visitor) -> Bool {
  @houses.read(visitor.code, house => house.news_count) != visitor.news_heard
}

// Returns the news that the visitor hasn't heard yet, and then how things stand if that's due.
pub fn State.catch_up(self, edit visitor: Visitor) -> Text {
  house = @house_of(visitor)
  unheard = @news.all().under(visitor.code).from((visitor.code, visitor.news_heard)).values()
  var lines = ""
  has_fallen_behind = unheard.size < house.news_count - visitor.news_heard
  if has_fallen_behind {
    lines.add("(You fell behind, and missed some of what was said.)\n")
  }

  for news in unheard { lines.add("{news.text}\n") }
  if not visitor.has_looked or has_fallen_behind or unheard.any(news => news.reprints) {
    lines.add("{@look_at(take house.doorstep, visitor)}\n")
  }

  visitor.news_heard = house.news_count
  visitor.has_looked = true
  lines
}
