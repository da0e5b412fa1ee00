import widgets/toasts
import ./views/advice_panel { AdvicePanel }
import ./views/bag_tables { ByCourse, ByStretch }
import ./views/crew_panel { CrewPanel }
import ./views/bags_form { BagsForm }
import ./views/ground_form { GroundForm }
import ./views/side_view { SideView }
import ./views/verdict { Verdict }
import ./views/water_form { WaterForm }
import ./words { say }

view Page() {
  <div class="page">
    <header class="masthead">
      <hgroup>
        <h1>{say(:title)}</h1>
        <p>{say(:tagline)}</p>
      </hgroup>
    </header>
    <main>
      <div class="answer"><Verdict/><SideView/><div class="pair"><AdvicePanel/></div></div>
      <div class="entries"><WaterForm/><GroundForm/><BagsForm/></div>
      <div class="details"><CrewPanel/><ByStretch/><ByCourse/></div>
    </main>
    <toasts.ToastList/>
  </div>
}
