// The report, which is kept up to date beside the pages.
import icons { Icon }
import ../rules/report { Remedy }
import ./commands
import ./work

pub view Checks() {
  <section
    class="checks"
    class.ready={work.findings.is_empty()}
    aria-label="Before printing"
    tabindex="-1"
  >
    if work.findings.is_empty() {
      <h2><Icon name={icons.circle_check}/>"Ready to print"</h2>
      if work.printed.inventory.any(entry => entry.spares > 0) {
        <p>"Every part in the box is used or spare, and nothing is left unattached."</p>
      } else {
        <p>"Every part in the box is used, and nothing is left unattached."</p>
      }
    } else {
      <h2>
        <Icon name={icons.triangle_alert}/>{work.findings.size.with_noun("loose end", "loose ends")}
      </h2>
      <ul>
        for at, finding in work.findings key at {
          <li>
            <p>{finding.text}</p>
            <div class="remedies">
              // The keys keep the focus from passing to a remedy that takes this one's place.
              for remedy in finding.remedies key remedy { <RemedyButton remedy={remedy}/> }
            </div>
          </li>
        }
      </ul>
    }
  </section>
}

view RemedyButton(remedy: Remedy) {
  // Once a finding is mended, the next one takes its place, so half of a double click would hit
  // that.
  <button class="small" on.click={if event.click_count <= 1 { carry_out(remedy) }}>
    match remedy {
      :repack(part) => "Pack {part.packed}"
      :keep_spares(_) => "Keep as spares"
      :remove(_) => "Remove"
      :visit(_) => "Show"
    }
  </button>
}

fn carry_out(remedy: Remedy) {
  match remedy {
    :repack(part) | :keep_spares(part) => work.apply(:save_part(part))
    :remove(part) => work.apply(:remove_part(part.id))
    :visit(step) => commands.go_to_step(step)
  }
}
