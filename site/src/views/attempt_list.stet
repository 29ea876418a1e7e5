// The attempts that a call's row draws, in words, for whoever can't point at the bars.
import ../rules/attempts { count_attempts }
import ../rules/bars { max_bars }
import ../rules/calls { Call }
import ../workspace/figures
import ./words { attempt_words }

pub view AttemptList(call: Call) {
  <h3 class="attempts-title" id="attempts-title">
    {title_words(count_attempts(figures.request, :call(call.id)))}
  </h3>
  <div class="attempts" role="group" aria-labelledby="attempts-title" tabindex="0">
    if figures.tracks.get(call.id) is some(track) {
      <ol>
        for index, bar in track.bars key index { <li>{attempt_words(bar, track.run)}</li> }
      </ol>
    } else {
      <p>"None. It's never called."</p>
    }
  </div>
}

fn title_words(made: Int) -> Text {
  if made > max_bars {
    return "The first {max_bars} of its {made.with_commas()} attempts"
  }

  if made == 0 { "Its attempts" } else { "Its {made.with_noun("attempt", "attempts")}" }
}
