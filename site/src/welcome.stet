// What a visitor sees, at any address.
import ./diagram { Diagram, Mark }
import ./sign_in { SignInForm }

const illustration: List<Mark> = [
  Mark { zone: :shoulders, tone: :tight, label: "Shoulders: Tight" },
  Mark { zone: :chest, tone: :right, label: "Chest: Right" },
  Mark { zone: :elbows, tone: :right, label: "Elbows: Right" },
  Mark { zone: :cuffs, tone: :loose, label: "Cuffs: Loose" },
]

pub view Welcome() {
  <main>
    <div class="stack">
      <Diagram marks={illustration}/>
      <h1>"Tight Across Every Size"</h1>
      <p class="muted">
        "Stand, reach and crawl in a trial jacket, and say where it binds or hangs loose. The pattern cutter takes it from there."
      </p>
    </div>
    <SignInForm/>
  </main>
}
