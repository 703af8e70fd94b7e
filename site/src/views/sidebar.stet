// The column beside the ring, which says what's next or what has just happened.
import ../contest { Contest }
import ../ringside
import ../season
import ./ceremony { Honors }
import ./lesson { DrillChoices, Lesson }
import ./promotions { Promotions }
import ./report { Report }
import ./scouting { Scouting }
import ./standings { Standings }

pub view Sidebar() {
  if ringside.contest is some(contest) {
    <Program contest={contest}/>
  } else if season.champion is some(champion) {
    <Honors champion={champion}/>
    <Promotions before={season.current.banzuke} after={season.current.latest_banzuke()}/>
  }
  if ringside.drill is some(drill) {
    <DrillChoices chosen={drill}/>
  } else {
    <Standings wins={season.current.wins} banzuke={season.current.banzuke}/>
  }
}

view Program(contest: Contest) {
  match (contest.finish, contest.card.occasion) {
    (some(finish), _) => <Report contest={contest} finish={finish}/>
    (none, :tournament(basho)) => <Scouting rival={contest.card.opponent} basho={basho}/>
    (none, :practice(drill)) => <Lesson drill={drill}/>
  }
}
