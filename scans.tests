// How the exports' tests call them, as a viewer would.

import vectors { vec3 }
import ./landmarks { Landmark, Point }
import ./stretch { Sizing }
import ./unsquash { Fit, ReferenceFit, restore, restore_with_reference }

// A viewer's lists, as it passes them to `restore`.
pub data Scan { vertices: List<Point>, moved: List<F64>, landmarks: List<Landmark> }

pub fn Scan.new(vertices: [Point], landmarks: [Landmark]) -> Scan {
  Scan { vertices, moved: List.filled(vertices.size, -1.0), landmarks }
}

pub fn Scan.restore(edit self) -> Fit { restore(edit @vertices, edit @moved, edit @landmarks) }

pub fn Scan.restore_by(
  edit self,
  reference: [Landmark],
  sizing: Sizing = :compacted,
) -> ReferenceFit {
  restore_with_reference(edit @vertices, edit @moved, edit @landmarks, reference, sizing)
}

// These landmarks, with a mesh of one vertex.
pub fn one_vertex(landmarks: [Landmark]) -> Scan { Scan.new([vec3(50.0, 20.0, 30.0)], landmarks) }
