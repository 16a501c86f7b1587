// The screen where a camera is placed.
import ./refusal { Refusal }
import ./verdict { TemplateStatus, Verdict }
import ./windshield { Windshield }

pub view Workbench() {
  <div class="workbench">
    <div class="drawing"><Windshield/></div>
    <div class="results">
      <Verdict/>
      <TemplateStatus/>
      <Refusal/>
    </div>
  </div>
}
