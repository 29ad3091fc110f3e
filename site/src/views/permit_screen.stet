// One permit, beside the site as its work would leave it.
import ../office
import ../rules/assessment { Assessment }
import ../rules/permit { Permit }
import ../wording { reference }
import ./site_panel { SitePanel }

pub view PermitScreen(shown: Permit) {
  live assessed = Assessment(shown, office.book.approved)

  <title>"{reference(shown.number)} · Cloonmore work permits"</title>
  <main class="permit-screen">
    <div class="workspace">
      <div class="paper">
        <h1>"Work permit {reference(shown.number)}"</h1>
      </div>
      <div class="beside"><SitePanel shown={shown} assessed={@assessed}/></div>
    </div>
  </main>
}
