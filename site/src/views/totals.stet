// The whole site's total, shared out among its sources or its destinations.
import ../rules/diagram { Kind }
import ../rules/study { Study }
import ../wording { total_text, with_unit }

pub view Totals(study: Study, kind: Kind, verb: Str) {
  live shares = study.shares(kind)
  live total = @shares.sum(share => share.units)

  if @total > 0 {
    <section class="totals {kind.name}">
      <h3>"{with_unit(study.diagram, @total)} {verb}"</h3>
      <ul>
        for share in @shares {
          percent = 100.0 * F64(share.units) / F64(@total)
          <li style.--share="{percent}%">
            <span>{study.diagram.place(share.id).name}</span>
            <b>{total_text(study, share.id)}</b>
            <small>"{percent.to_fixed(1)}%"</small>
          </li>
        }
      </ul>
    </section>
  }
}
