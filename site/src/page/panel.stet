// The figures and the controls under the picture.
import icons { Icon }
import ../rules/blend
import ../rules/geology { Grade, layers }
import ../rules/stock { Tonnage, truck_count }
import ./game
import ./report { LayerReport, charted_loads }
import ./slider { Slider }
import ./words {
  grade_text, reading_text, remedies_text, score_text, share_text, status_text, verdict_text,
}

// The chart's top edge is the richest rock, since no blend can be richer.
const chart_ceiling = layers.map(layer => layer.grade).max() else panic("there are layers")

pub view Panel() {
  <footer class="panel">
    <Blend/>
    <section class="strata" aria-label="Each layer's share of the digging">
      <h2>"Share of the digging"</h2>
      <ol>
        for layer in game.figures.layers {
          <Stratum layer={layer} height={bar_height(layer, game.figures.layers)}/>
        }
      </ol>
    </section>
    <Ledger tonnage={game.figures.tonnage}/>
    <Controls/>
  </footer>
}

view Blend() {
  <section class="blend">
    <div class="heading">
      <h2>"Crusher's blend"</h2>
      <span data-tip="The percent of the tons crushed that left the blend on target">
        "Score " <strong id="score">{score_text(game.figures.score)}</strong>
      </span>
    </div>
    <div class="reading">
      <strong id="grade">{reading_text(game.figures.bin_reading)}</strong>
      <small>
        "copper in the last {blend.bin_loads} loads"
        <br/>
        <span id="total-grade">{reading_text(game.figures.total_reading)}</span>
        " since the start"
      </small>
    </div>
    <p class="verdict">
      if game.figures.verdict is some(verdict) {
        <strong id="verdict" role="status" class.is-off={verdict != :on_target}>
          {verdict_text(verdict)}
        </strong>
        " "
        <small id="remedies">{remedies_text(game.figures)}</small>
      }
    </p>
    <Chart grades={game.figures.recent_grades} target={game.figures.target}/>
    <label class="slider">
      <span>"Target {grade_text(game.figures.target)}"</span>
      <Slider
        aria-label="Target grade"
        min="6000"
        max="22000"
        step="500"
        setting={game.figures.target}
        on.set={game.set_target(value)}
      />
    </label>
  </section>
}

view Chart(grades: List<Int>, target: Grade) {
  <svg
    class="chart"
    viewBox="0 0 {charted_loads} 100"
    preserveAspectRatio="none"
    role="img"
    aria-label="The blend after each recent load, beside the target"
  >
    <line x1="0" x2={charted_loads} y1={chart_y(target)} y2={chart_y(target)}/>
    <polyline points={chart_points(grades)}/>
  </svg>
}

fn chart_y(grade: Int) -> F64 { 100.0 - F64(grade) * 100.0 / F64(chart_ceiling) }

// The latest load is at the right edge.
fn chart_points(grades: [Int]) -> Text {
  List
    .filled_by(
      grades.size,
      k => "{charted_loads + 1 - grades.size + k},{chart_y(grades[k]).to_fixed(1)}",
    )
    .join(" ")
}

// In percent of its column, which also has to hold its label. The scale stays put until a share
// outgrows it.
fn bar_height(layer: LayerReport, all: [LayerReport]) -> F64 {
  var tallest = 384
  for other in all { tallest = max(tallest, other.share) }
  F64(layer.share) * 64.0 / F64(tallest)
}

view Stratum(layer: LayerReport, height: F64) {
  rock = layers[layer.level]

  <li class="is-{layer.status.name}">
    <div class="bar">
      <span class="share">
        if layer.status == :working {
          {share_text(layer.share)}
        } else {
          {status_text(layer.status)}
        }
      </span>
      <div
        style.height="{height}%"
        style.background-color="rgb({rock.color >> 16} {(rock.color >> 8) & 255} {rock.color & 255})"
      ></div>
    </div>
    <span class="name">{rock.name}</span>
    <small>
      if rock.grade == 0 { "waste" } else { {grade_text(rock.grade)} }
    </small>
  </li>
}

view Ledger(tonnage: Tonnage) {
  <section class="ledger">
    <h2>"Every ton"</h2>
    <dl>
      <dt>"In trucks"</dt><dd>{tonnage.in_trucks.with_commas()}</dd>
      <dt>"In heaps"</dt><dd>{tonnage.in_heaps.with_commas()}</dd>
      <dt>"In stockpiles"</dt><dd>{tonnage.in_piles.with_commas()}</dd>
      <dt>"Crushed"</dt><dd>{tonnage.crushed.with_commas()}</dd>
      <dt class="sum">"Dug"</dt><dd class="sum">{tonnage.dug.with_commas()}</dd>
    </dl>
    <small id="depth">
      "{game.figures.depth_meters} m deep, {game.figures.trip_seconds} s down and up"
    </small>
  </section>
}

view Controls() {
  <section class="controls" aria-label="Controls">
    <div class="segmented" role="group" aria-label="Speed">
      <button aria-label="Pause" aria-pressed={game.speed == 0} on.click={game.set_speed(0)}>
        <Icon name={icons.pause}/>
      </button>
      for speed in [1, 3, 8] {
        <button aria-pressed={game.speed == speed} on.click={game.set_speed(speed)}>
          "{speed}×"
        </button>
      }
    </div>
    <label class="slider">
      <span>{game.figures.fleet.with_noun("truck", "trucks")}</span>
      <Slider
        aria-label="Trucks"
        min="0"
        max={truck_count}
        setting={game.figures.fleet}
        on.set={game.set_fleet(value)}
      />
    </label>
    <label data-tip="He places shovels and carries the ramp on down">
      <input
        type="checkbox"
        role="switch"
        checked={game.figures.has_foreman}
        on.change={game.set_foreman(checked)}
      />
      "Foreman"
    </label>
    <label data-tip="Trucks whose ore would spoil the blend tip it on a pile">
      <input
        type="checkbox"
        role="switch"
        checked={game.figures.uses_piles}
        on.change={game.set_stockpiles(checked)}
      />
      "Stockpiles"
    </label>
    <button class="small" on.click={game.start_over()}>"Start over"</button>
  </section>
}
