// The text that's laid over the picture.
import ./rules/crane { Crane, full_fat }
import ./rules/land { meter }
import ./session
import ./words

pub view Heading() {
  count = session.census

  <header>
    <hgroup><h1>"Borrowed Lift"</h1><p>{words.day(session.stage)}</p></hgroup>
    <dl class="tally">
      <Figure label="Waiting" value="{count.waiting}"/>
      <Figure label="Flying" value="{count.flying}"/>
      <Figure label="Across" value="{count.roosting}"/>
      if count.stranded > 0 {
        <Figure label="Stranded" value="{count.stranded}" class="urgent"/>
      }
      if count.left_behind > 0 { <Figure label="Left behind" value="{count.left_behind}"/> }
      <Figure label="Fat" value="{count.mean_fat} g" class.urgent={count.mean_fat < full_fat / 4}/>
    </dl>
  </header>
}

view Figure(label: Str, value: Str, ...div) {<div ...><dt>{label}</dt><dd>{value}</dd></div>}

pub view Advice() {
  <p class="advice" role="status">{session.advice else ""}</p>
}

pub view Portrait(bird: Crane) {
  <section class="portrait">
    <h2>{words.name(bird.id)}</h2>
    <p>"{(bird.at.height / meter).with_commas()} m up, with {bird.fat} g of fat"</p>
    <p class="advice">{words.doing(bird)}</p>
    if session.is_followed_in_cloud { <p class="advice">"In cloud, and can't see the others."</p> }
    if words.warning(session.outlook) is some(warning) {
      <p class="advice urgent" role="status">{warning}</p>
    }
  </section>
}

// This isn't a dialog, since the world goes on to the next autumn by itself if nobody answers.
pub view Ending() {
  <section class="ending" role="status">
    <div><h2>{words.outcome(session.census)}</h2><p>{words.cost(session.burned)}</p></div>
    <button class="primary" on.click={session.start_next_autumn()}>"Next autumn"</button>
  </section>
}
