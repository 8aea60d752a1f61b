// A row of small marks, one for each recent month of a branch.
import icons { Icon }
import ../../share/figures { Figures, MonthStanding, Standing }
import ../../share/months
import ./labels { label_of }

pub view ReturnsStrip(recent: List<MonthStanding>) {
  <span class="strip">
    for mark in recent {
      label = "{months.short_name(mark.month)}: {label_of(mark.standing).title}"
      <Mark standing={mark.standing} role="img" aria-label={label} data-tip={label}/>
    }
  </span>
}

const explained: List<Standing> = [
  :accepted(Figures { sales: 0, days_open: 0 }),
  :missing(:waiting),
  :missing(:sent_back),
  :missing(:not_handed_in),
  :not_trading,
]

pub view Legend() {
  <div class="row legend muted">
    for i, standing in explained key i {
      <span class="strip"><Mark standing={standing}/>{label_of(standing).title}</span>
    }
  </div>
}

view Mark(standing: Standing, ...span) {
  <span class="mark {label_of(standing).tone}" ...>
    match standing {
      :accepted(_) => <Icon name={icons.check}/>
      :missing(:waiting) => <Icon name={icons.clock}/>
      :missing(:sent_back) => <Icon name={icons.undo_2}/>
      else => ""
    }
  </span>
}
