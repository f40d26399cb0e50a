// A bar for each shift's cash difference, so that opposite pairs and steady losses stand out.
import locale
import time
import ./history { Summary }
import ./money { Currency }
import ./wording { short_date }

const most_bars = 62

data Bar { key id: Text, title: Text, date: time.Date, cents: Int }

pub view DifferenceChart(rows: List<Summary>, currency: Currency, on.open: Text) {
  live bars = latest_bars(rows)

  // A few cents shouldn't fill the chart.
  live scale = max(500, @bars.map(bar => bar.cents.abs()).max() else 0)

  if not @bars.is_empty() {
    <section class="panel">
      <header>
        <h2>"Cash over and short"</h2>
        <small class="muted">"The last {@bars.size.with_noun("shift", "shifts")}"</small>
      </header>
      <div class="chart">
        <div class="axis">
          <small>{currency.show_difference(@scale)}</small>
          <small>{currency.show_difference(0)}</small>
          <small>{currency.show_difference(-@scale)}</small>
        </div>
        <div class="bars">
          for bar in @bars {
            words = "{bar.title}: {currency.show_difference(bar.cents)}"
            <button
              class="plain"
              tabindex="-1"
              aria-label={words}
              data-tip={words}
              on.click={on.open(bar.id)}
            >
              <span
                class.over={bar.cents > 0}
                class.short={bar.cents < 0}
                style.height="{bar.cents.abs() * 50 / @scale}%"
              ></span>
            </button>
          }
        </div>
        <Dates class="wide" bars={@bars} most={12}/>
        <Dates class="narrow" bars={@bars} most={4}/>
      </div>
    </section>
  }
}

// If there isn't room for every bar's date, the bars go in equal runs, and the middle one of each
// has its date. The oldest few may be left over.
view Dates(bars: List<Bar>, most: Int, ...div) {
  live run = bars.size.ceil_div(most) / 2 * 2 + 1

  <div class="dates" aria-hidden="true" ...>
    <span style.flex-grow="{bars.size % @run}"></span>
    for first in bars.size % @run..bars.size by @run {
      <small style.flex-grow="{@run}">{short_date(bars[first + @run / 2].date)}</small>
    }
  </div>
}

fn latest_bars(rows: [Summary]) -> List<Bar> {
  bars = rows.filter_map(row => Bar {
    id: row.id,
    title: "{row.name}, {locale.date(row.date, :month_and_day)}",
    date: row.date,
    cents: (try row.cash_difference).units,
  })

  bars[max(0, bars.size - most_bars)..]
}
