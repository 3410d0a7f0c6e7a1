// Reads a concrete truck's batch ticket, and accounts for all of its water.
import widgets/toasts
import ./state/desk
import ./views/aggregates { Aggregates }
import ./views/bucket_diagram { BucketDiagram }
import ./views/concern_questions { ConcernQuestions }
import ./views/decision_form { DecisionForm }
import ./views/departures { Departures }
import ./views/example_picker { ExamplePicker }
import ./views/extra_water { ExtraWater }
import ./views/figure_questions { FigureQuestions }
import ./views/limits_form { LimitsForm }
import ./views/other_limits { OtherLimits }
import ./views/pour_log { PourLog }
import ./views/row_questions { RowQuestions }
import ./views/same_truck_question { SameTruckQuestion }
import ./views/sums { Sums }
import ./views/ticket_box { TicketBox }
import ./views/verdict_bar { VerdictBar }
import ./views/verdict_card { VerdictCard }

view Page() {
  <header class="masthead">
    <hgroup>
      <h1>"Concrete Ticket Explained"</h1>
      <p>"Where a truck’s water came from, and how much more it can take."</p>
    </hgroup>
    <ExamplePicker/>
  </header>
  <main>
    <div class="workbench">
      <div class="inputs">
        <TicketBox/>
        <section class="panel questions" tabindex="-1" aria-labelledby="questions-title">
          <h2 id="questions-title">"To confirm"</h2>
          <SameTruckQuestion/>
          <RowQuestions/>
          <FigureQuestions/>
          <ConcernQuestions/>
        </section>
        <LimitsForm/>
      </div>
      <div class="outcome">
        <VerdictCard/>
        <OtherLimits/>
        <BucketDiagram/>
        <ExtraWater/>
        <DecisionForm/>
      </div>
    </div>
    if desk.has_ticket {
      <div class="details">
        <Aggregates/>
        <Departures/>
      </div>
      <Sums/>
    }
    <PourLog/>
  </main>
  <footer class="colophon note">
    "Nothing that you enter leaves this browser. The page checks a ticket’s arithmetic, and doesn’t "
    "replace the specification or tests of the fresh concrete."
  </footer>
  <VerdictBar/>
  <toasts.ToastList/>
}
