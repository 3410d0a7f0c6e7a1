// Reads a concrete truck's batch ticket, and accounts for all of its water.
import ./views/bucket_diagram { BucketDiagram }
import ./views/extra_water { ExtraWater }
import ./views/limits_form { LimitsForm }
import ./views/ticket_box { TicketBox }
import ./views/verdict_card { VerdictCard }

view Page() {
  <header class="masthead">
    <hgroup>
      <h1>"Concrete Ticket Explained"</h1>
      <p>"Where a truck’s water came from, and how much more it can take."</p>
    </hgroup>
  </header>
  <main>
    <div class="workbench">
      <div class="inputs">
        <TicketBox/>
        <LimitsForm/>
      </div>
      <div class="outcome">
        <VerdictCard/>
        <BucketDiagram/>
        <ExtraWater/>
      </div>
    </div>
  </main>
}
