// The screen where a camera is placed.
import ../state/garage
import ./kit_form { KitForm }
import ./outlooks { Outlooks }
import ./refusal { Refusal }
import ./van_form { VanForm }
import ./verdict { TemplateStatus, Verdict }
import ./windshield { Windshield }

pub view Workbench() {
  <div class="workbench">
    <div class="drawing"><Windshield/><Outlooks/></div>
    <div class="results">
      <Verdict/>
      <TemplateStatus/>
      <Refusal/>
    </div>
    <div class="forms">
      <section aria-label="This model"><VanForm key={garage.model.id}/></section>
      <section><h2>"The same in every model"</h2><KitForm/></section>
    </div>
  </div>
}
