// The first screen. Behind it, the guide dives whichever site is chosen.
import ../game
import ../sites/sites
import ../stars

pub view Menu() {
  <section class="menu">
    <h1>"A Lungful " <em>"of Lift"</em></h1>
    <p>
      "Thread a diver through the wreck of the " <i>"Marigold"</i>
      ", with only her breath to hold her up. Take three photographs, and touch nothing."
    </p>
    <div class="sites" role="group" aria-label="Dive sites">
      for site in sites.all key site.name {
        best = stars.best.stars_at(site.name)
        <button
          class="plain"
          aria-label={site.name}
          aria-description="{best} of 3 stars"
          aria-pressed={site.name == game.dive.site.name}
          on.click={game.preview(site)}
        >
          <span class="depth">"{site.start.y.to_fixed(0)} m"</span>
          <strong>{site.name}</strong>
          <span class="stars">{"★".repeat(best) + "☆".repeat(3 - best)}</span>
        </button>
      }
    </div>
    <p class="blurb">{game.dive.site.blurb}</p>
    <button class="primary" autofocus on.click={game.start(game.dive.site)}>"Dive"</button>
    <small>"This is a game, and isn’t dive training."</small>
  </section>
}
