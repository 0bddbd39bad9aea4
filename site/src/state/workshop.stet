// What is on the bench, and the things that a player can do to it.
import ../paint/skin { Latex }
import ../rules/mold { Part }
import ../world/bench { Bench }

pub var workbench = Bench()
pub var latex = Latex.yellow

pub fn advance(seconds: F64) { @workbench.advance(seconds) }

pub fn choose_latex(choice: Latex) { @latex = choice }

pub fn dip() { @workbench.plunge() }

pub fn toggle_soap(part: Part) { @workbench.toggle_soap(part) }

pub fn hold_mold_at(height: F64) { @workbench.hold_at(height) }

pub fn let_go() { @workbench.let_go() }

pub fn start_over() { @workbench = Bench() }
