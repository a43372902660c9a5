// How an event looks, in a nest's log and in a sponsor's story.
import icons { Icon }
import locale
import ../../share/events { Kind, Report }
import ../../share/news { News }

table icon_for(kind: Kind) -> icons.Drawing {
  :pair_back      => icons.heart
  :eggs_laid      => icons.egg
  :chicks_hatched => icons.bird
  :chicks_fledged => icons.waves
  :field_note     => icons.binoculars
  :eggs_lost      => icons.egg_off
  :chicks_lost    => icons.feather
  :adult_lost     => icons.heart_crack
  :nest_lost      => icons.cloud_rain
}

pub view KindMark(kind: Kind) {
  <span class="mark" class.loss={kind.is_loss}><Icon name={icon_for(kind)}/></span>
}

pub view NewsMark(item: News) {
  if item.correction is none {
    <KindMark kind={item.report.kind}/>
  } else {
    <span class="mark correction"><Icon name={icons.pencil}/></span>
  }
}

pub view ReportText(report: Report, nest_code: Str = "", is_withdrawn: Bool = false) {
  <span class="headline">
    if not nest_code.is_empty() { <span class="code">{nest_code}</span>" " }
    if is_withdrawn { <del>{report.headline()}</del> } else { <strong>{report.headline()}</strong> }
    " "
    <time datetime="{report.date}">{locale.date(report.date)}</time>
  </span>
  if not report.note.is_blank() {
    <span class="note" class.muted={is_withdrawn}>{report.note}</span>
  }
}
