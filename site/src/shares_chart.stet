// A bar for each host's calls, with a mark at their target.
import locale
import ../../src/report { Share }

pub view SharesChart(shares: List<Share>) {
  live step = grid_step(shares.map(share => max(F64(share.calls), share.target)).max() else 0.0)

  <figure class="card">
    <figcaption class="row">
      <h2>"Calls against target"</h2>
      <span class="key end"><span class="swatch"></span>"Calls"</span>
      <span class="key"><span class="swatch line"></span>"Target"</span>
    </figcaption>
    for share in shares { <HostBar share={share} scale={F64(@step * grid_steps)}/> }
    <div class="host" aria-hidden="true">
      <div class="axis">
        for i in 0..=grid_steps { <small>{i * @step}</small> }
      </div>
    </div>
  </figure>
}

view HostBar(share: Share, scale: F64) {
  <div class="host">
    <div class="name">
      <b>{share.name}</b>
      <small>"{share.days_worked.with_noun("day", "days")} worked or planned"</small>
    </div>
    <div class="track" aria-hidden="true">
      <div class="bar" style.width="{F64(share.calls) / scale * 100.0}%"></div>
      if share.days_worked > 0 {
        <div class="mark" style.left="{share.target / scale * 100.0}%"></div>
      }
    </div>
    <div class="score">
      <b>"{share.calls} of {locale.number(share.target, max_decimals: 1)}"</b>
      <small class.warning={share.difference.abs() > 1.0}>{verdict(share)}</small>
    </div>
  </div>
}

fn verdict(share: Share) -> Text {
  gap = locale.number(share.difference.abs(), max_decimals: 1)
  if share.days_worked == 0 { return "Away" }
  if share.difference.abs() < 0.05 { return "On target" }
  if share.difference < 0.0 { "{gap} below" } else { "{gap} above" }
}

// shares_chart.css draws the same number of grid lines.
const grid_steps = 4

// The smallest round step with which the grid reaches `largest`.
fn grid_step(largest: F64) -> Int {
  var power = 1
  loop {
    for digit in [1, 2, 3, 4, 5, 6, 8] {
      if F64(digit * power * grid_steps) >= largest { return digit * power }
    }

    power *= 10
  }
}

expect [0.0, 4.0, 4.1, 33.0, 130.0].map(grid_step) == [1, 1, 2, 10, 40]
