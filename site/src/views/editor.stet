// The text, and the problems that were found in it.
import icons { Icon }
import extra/code_view { Mark }
import ./text_field
import ./undo_requests
import ../rules/problems { Problem }
import ../rules/syntax
import ../state/document

pub view Editor() {
  <section class="panel editor" aria-label="Text">
    <header>
      <h2>"Text"</h2>
      <button
        class="ghost small end"
        disabled={not document.can_undo}
        on.click={document.undo_change()}
      >
        <Icon name={icons.undo_2}/>"Undo"
      </button>
      <button
        class="ghost small"
        disabled={not document.can_redo}
        on.click={document.redo_change()}
      >
        <Icon name={icons.redo_2}/>"Redo"
      </button>
    </header>
    <div class="source">
      <document.Field
        id={text_field.id}
        aria-label="Chart text"
        marks={marks(document.text, document.found_problems)}
        on.keydown={undo_requests.on_key_in_text(event)}
        on.input={undo_requests.on_input_in_text(event)}
      />
    </div>
    <div class="problems">
      if document.found_problems.is_empty() {
        <p class="all-clear"><Icon name={icons.circle_check}/>"No conflicts or mistakes"</p>
      } else {
        <ul aria-label="Problems">
          for index, problem in document.found_problems key index {
            <ProblemRow problem={problem}/>
          }
        </ul>
      }
    </div>
  </section>
}

view ProblemRow(problem: Problem) {
  <li class="problem">
    <span
      class="badge"
      class.warning={problem.kind == :warning}
      class.danger={problem.kind != :warning}
    >
      {problem.kind.label}
    </span>
    <p>
      <span class="message">{problem.message}</span>
      for line in problem.lines {
        " "
        <button class="link" on.click={text_field.show_line(line)}>"Line {line}"</button>
      }
    </p>
  </li>
}

fn marks(text: Str, problems: [Problem]) -> List<Mark> {
  lines = text.lines()
  numbers = problems.filter(problem => problem.kind != :warning).flat_map(problem => problem.lines)
  var found = List<Mark>()
  for line in Set.of(numbers) {
    found.push(Mark {
      line,
      start: syntax.parse(lines[line - 1]).margin.size,
      end: lines[line - 1].size,
    })
  }

  found
}
