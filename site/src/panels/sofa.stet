// The pundits, and what they have to say.
import ../analysis/commentary { script }
import ../analysis/pundits { Pundit, evidence }
import ../replay/ticks { Season, years_done }
import ../studio

pub view Commentary() {
  live exchanges = script(studio.coverage, studio.film)

  exchange = @exchanges.last_where(spoken => spoken.tick <= studio.tick) else return

  <section class="commentary pair" aria-label="Commentary">
    <Quote pundit={:john} words={exchange.call} aside=" · {ticks.label(exchange.tick)}"/>
    <Quote pundit={exchange.pundit} words={exchange.reply}/>
  </section>
}

pub view PetTheories() {
  live years = years_done(studio.tick)

  <section class="panel theories">
    <h2>"Pet theories, after {@years.with_noun("winter", "winters")}"</h2>
    for pundit in Pundit.all {
      <Quote pundit={pundit} words="“{pundit.theory}”">
        <small class="evidence">
          if evidence(pundit, studio.coverage.feeds(), Season.spring.ends(@years)) is some(found) {
            <b class.holds={found.holds}>
              if found.holds { "Holding up. " } else { "Not borne out. " }
            </b>
            {found.summary}
          } else {
            "Nothing has moved yet, so nobody can say otherwise."
          }
        </small>
      </Quote>
    }
  </section>
}

view Quote(pundit: Pundit, words: Str, aside: Str = "", children: view() = view() {}) {
  <div class="quote {pundit.name}">
    <Face pundit={pundit}/>
    <div>
      <cite>{pundit.full_name}{aside}</cite>
      <p>{words}</p>
      children()
    </div>
  </div>
}

view Face(pundit: Pundit) {
  <svg viewBox="0 0 48 48" aria-hidden="true">
    if pundit == :gabby { <path class="hair" d="M9 38Q6 6 24 6T39 38Z"/> }
    <path class="coat" d="M3 48Q5 36 24 35T45 48Z"/>
    <path class="shirt" d="M19 35L24 47L29 35Z"/>
    <ellipse class="skin" cx="24" cy="23" rx="11" ry="13"/>
    match pundit {
      :john => {
        <path class="hair" d="M12 24Q11 11 19 10Q14 17 15 24M36 24Q37 11 29 10Q34 17 33 24"/>
        <path class="line" d="M15 19h7v6h-7ZM26 19h7v6h-7ZM22 21h4M11 24Q10 6 24 7T37 24q0 9 -7 9"/>
      }
      :alan => {
        <path class="hair" d="M12 22Q9 7 24 7T36 22Q34 13 28 13Q15 16 12 22"/>
        <path class="line" d="M16 18l6 2M32 18l-6 2"/>
      }
      :gabby => <path class="hair" d="M12 22Q13 7 26 8T36 22Q30 18 28 13Q22 20 12 22"/>
    }
    <path class="line" d="M19 22v1M29 22v1M20 30q4 {if pundit == :alan { -1 } else { 3 }} 8 0"/>
  </svg>
}
