// A shipper's stage and its next call, as the lists show them.
import locale
import extra/data_table { Column, FilterOption, column }
import ../../share/statuses { Stage }
import ../../src/stages { Pursuit }

pub fn stage_column(field: Str) -> Column {
  options = Stage.all.map(stage => FilterOption { value: stage.name, label: stage.label })
  column(field, "Stage", options: options)
}

pub view StageBadge(stage: Stage) {
  <span class="stage badge {stage.tone}">{stage.label}</span>
}

pub view NextCall(pursuit: Pursuit) {
  if pursuit.next_call is some(day) {
    <span class="next-call" class.danger={pursuit.is_call_due}>
      {locale.date(day)}
      if pursuit.is_call_due { " (due)" }
    </span>
  }
}
