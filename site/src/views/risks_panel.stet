import ../desk
import ../rules/risks

pub view RisksPanel() {
  held = desk.remains else return

  <section class="panel risks" aria-label="Risks">
    <hgroup><h2>"What’s left uncovered"</h2></hgroup>
    <ul>
      for risk in risks.of(held, desk.current) {
        <li data-tone={risk.tone}><strong>{risk.title}</strong><span>{risk.detail}</span></li>
      }
    </ul>
  </section>
}
