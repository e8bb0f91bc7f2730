// What happens after the paper.
import ../rules/paper { Verdict }

pub table career(verdict: Verdict, is_worn_out: Bool) -> Str {
  :famous       | false => "Dr. Duarte gets a lab of her own. Professor Vetch now tells people that he knew her."
  :famous       | true  => "Dr. Duarte is offered three professorships, and sleeps through all of the calls. That week took a lot out of her."
  :passed       | false => "The thesis passes. Her mother cheers at the wrong moment, and calls her Doctor at breakfast."
  :passed       | true  => "The thesis passes, and Dr. Duarte never opens another envelope. She keeps bees."
  :retracted    | false => "There is no doctorate, but a casino hears that she can’t be caught cheating, and makes her head of security."
  :retracted    | true  => "There is no doctorate. She becomes a weather forecaster, and nobody ever again complains that she’s right too often."
  :inconclusive | false => "The committee asks for one more year. She finds that she doesn’t mind, and buys a new notebook."
  :inconclusive | true  => "There is no doctorate. She opens a bakery, where things rise when she says they will."
  :outwitted    | false => "There is no doctorate, but her memoir, “Good Girl, Have a Data Point”, is a bestseller."
  :outwitted    | true  => "She switches to geology. The committee, after some debate, awards the doctorate to you."
}

pub fn home(is_adopted: Bool) -> Str {
  if is_adopted {
    return "You leave the building in her coat pocket. Your name is Biscuit now."
  }

  "You stay on at the lab. A new student starts on Monday, and he looks very trainable."
}

// `girth` is how much taller than usual the rat is drawn.
pub table Build | girth: F64 | words: Str {
  lean          | 0.9        | "lean and principled"
  sleek         | 1.05       | "sleek"
  plump         | 1.25       | "distinctly plump"
  round         | 1.55       | "very nearly a sphere"
}

pub fn build_after(nibbles: Int) -> Build {
  if nibbles < 40 { return :lean }
  if nibbles < 90 { return :sleek }
  if nibbles < 150 { :plump } else { :round }
}
