// One count, as a volunteer sees it.
import ../../src/agenda { Sitting }
import ./count_parts { DayLeaf, WhenAndWhere }
import ./news { NewsBanner }
import ./openings { Openings }
import ./own_place { OwnPlace }

pub view SittingCard(sitting: Sitting) {
  details = sitting.details

  <div class="card stack sitting">
    <div class="sitting-heading">
      <DayLeaf day={details.day}/>
      <div><h2>{details.title}</h2><WhenAndWhere details={details}/></div>
    </div>
    if sitting.news is some(news) { <NewsBanner count_id={sitting.id} news={news}/> }
    match sitting.part {
      :counter(place, is_posted) => <OwnPlace
        count_id={sitting.id}
        place={place}
        is_posted={is_posted}
      />
      :excused(openings) => {
        <p class="standing">"You're excused from this count."</p>
        <Openings sitting={sitting} openings={openings}/>
      }
      :reserve(openings) => {
        <p class="standing">"You're a reserve for this count."</p>
        <Openings sitting={sitting} openings={openings}/>
      }
      :elsewhere => <p class="standing">"You're needed at another count during this one."</p>
      :canceled => <p class="standing alert danger">"This count has been canceled."</p>
    }
    if not details.note.is_blank() {
      <p class="clerks-note"><strong>"From the clerk: "</strong>{details.note}</p>
    }
  </div>
}
