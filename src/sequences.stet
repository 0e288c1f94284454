// Reads the uploaded sequences. Each becomes a flat list of steps that say where control goes next.
import ./syntax { InputError, Line }

pub type Action = command | branch | call(Text) | timeout | leave | stop

// Positions are indexes into the sequence's steps, and the one past the last means that it returns.
pub data Step {
  label: Text,
  action: Action,
  text: Text,  // what follows the label, as written
  line: Int,
  depth: Int,          // how many blocks it's inside
  next: Int = 0,       // where it goes on: for a branch, when the condition is true
  other: Int? = none,  // a branch's way when it's false, or the timeout of a command or a call
}

pub data Sequence { name: Text, line: Int, steps: List<Step> = [] }

// A way out of a step whose target hasn't been read yet.
type Exit = next(Int) | other(Int)

// A block that's still open, with the exits that go around the part being read.
data Block { step: Int, bypass: List<Exit>, has_else: Bool = false }

type Builder {
  sequence: Sequence,
  labels: Set<Text> = Set(),
  blocks: List<Block> = [],
  loose: List<Exit> = [],      // these lead to whichever step comes next
  can_time_out: Bool = false,  // whether the line before was a command or a call
}

// Returns at least one sequence, in the file's order.
pub fn parse(text: Str) -> List<Sequence> {
  var sequences = List<Sequence>(), current: Builder? = none
  for line in syntax.significant_lines(text) {
    words = line.text.words().list()
    if words[0] == "sequence" {
      if words.size != 2 or not syntax.is_name(words[1]) {
        fail line.error("expected `sequence NAME`, with only letters, digits, _ and - in the name")
      }

      if current.take() is some(builder) { sequences.push(builder.finish()) }
      current = Builder { sequence: Sequence { name: words[1], line: line.number } }
    } else if edit current is some(builder) {
      builder.read(line)
    } else {
      fail line.error("expected `sequence NAME`")
    }
  }

  last = current else fail InputError { line: 1, message: "there are no sequences" }
  sequences.push(last.finish())
  sequences
}

fn Builder.read(edit self, line: Line) {
  match line.text {
    "else" => @begin_else(line)
    "end" => @end_block(line)
    else => return @add_step(line)
  }

  @can_time_out = false
}

fn Builder.add_step(edit self, line: Line) {
  step = parse_step(line, @blocks.size)
  if not @labels.add(step.label) {
    fail line.error("{@sequence.name} already has a step named {step.label}")
  }

  at = @sequence.steps.size
  if step.action is :timeout {
    if not @can_time_out {
      fail line.error("a timeout has to come right after a `do` or a `call`")
    }

    @blocks.push(Block { step: at, bypass: replace(edit @loose, [:other(at - 1)]) })
  }

  @connect_loose(at)
  match step.action {
    :command | :call(_) | :timeout => @loose.push(:next(at))
    :branch => {
      @loose.push(:next(at))
      @blocks.push(Block { step: at, bypass: [:other(at)] })
    }
    :leave | :stop => {}
  }

  @can_time_out = step.action is :command | :call(_)
  @sequence.steps.push(step)
}

fn Builder.begin_else(edit self, line: Line) {
  edit block = @blocks.last() else fail line.error("this `else` has no `if`")
  if block.has_else or @sequence.steps[block.step].action is not :branch {
    fail line.error("this `else` has no `if`")
  }

  block.has_else = true
  swap(edit block.bypass, edit @loose)
}

fn Builder.end_block(edit self, line: Line) {
  block = @blocks.pop() else fail line.error("this `end` has no `if` or `timeout`")
  @loose.extend(block.bypass)
}

fn Builder.connect_loose(edit self, target: Int) {
  for exit in @loose {
    match exit {
      :next(at) => @sequence.steps[at].next = target
      :other(at) => @sequence.steps[at].other = target
    }
  }

  @loose.clear()
}

fn Builder.finish(take self) -> Sequence {
  if @blocks.last() is some(block) {
    fail InputError { line: @sequence.steps[block.step].line, message: "this block has no `end`" }
  }

  size = @sequence.steps.size
  @connect_loose(size)
  for edit step in @sequence.steps {
    if step.action is :leave | :stop { step.next = size }
  }

  @sequence
}

fn parse_step(line: Line, depth: Int) -> Step {
  (label, some(rest)) =
    line.text.cut(':') else fail line.error("expected `LABEL: STEP`, `else` or `end`")

  if not syntax.is_name(label) { fail line.error("a label has only letters, digits, _ and -") }
  words = rest.words().list()
  action: Action = match words {
    ["do", _, ..] => :command
    ["if", _, ..] => :branch
    ["call", name] => :call(name)
    ["timeout", ..] => :timeout
    ["return"] => :leave
    ["stop"] => :stop
    else => fail line.error("expected do COMMAND, if CONDITION, call NAME, timeout, return or stop")
  }

  Step { label, action, text: words.join(" "), line: line.number, depth }
}
