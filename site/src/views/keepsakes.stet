// What she has to show for a dive: its photographs and its stars.
import browser
import ../paint/subjects
import ../rules/awards { Award }
import ../rules/dive_site { Subject }
import ../rules/recording { Recording }

pub view Keepsakes(recording: Recording) {
  <div class="keepsakes">
    <div class="prints">
      for photo in recording.dive.photos key photo.sight.subject.name {
        if photo.is_taken() {
          <Print subject={photo.sight.subject}/>
        } else {
          <p class="missing">"not taken"</p>
        }
      }
    </div>
    <ul class="awards">
      for award in Award.all {
        is_earned = award.is_earned(recording)
        <li class.earned={is_earned}>
          <span>
            if is_earned { "★" } else { "☆" }
          </span>
          " {award.label}"
        </li>
      }
    </ul>
    if recording.is_practice() {
      <p class="why">"Practice earns no stars. Dive again to try for them."</p>
    }
  </div>
}

view Print(subject: Subject) {
  <div class="print">
    <canvas
      width="240"
      height="190"
      aria-hidden="true"
      on.mount={develop(element, subject)}
    ></canvas>
    {subject.label}
  </div>
}

fn develop(canvas: HTMLCanvasElement, subject: Subject) {
  pen = canvas.get_context("2d") else return
  pen.translate(canvas.width / 2, canvas.height / 2)
  subjects.paint(pen, subject, 0.0)
}
