// The places at the table: three mats, and a seat on each side of them.
import json { Json }

// Each player puts one nest on each mat, and the two nests on a mat are a pair.
pub table Mat | label: Str {
  sun         | "Sun"
  moon        | "Moon"
  star        | "Star"
}

pub Mat is Json

// Between friends, `:you` is the first player's seat and `:rival` is the second's.
pub type Seat = you | rival
pub Seat is Json

pub fn Seat.other(self) -> Seat {
  if self == :you { :rival } else { :you }
}

// One value for each seat.
pub data Both<T> { you: T, rival: T }
pub Both<T: Json> is Json

pub fn Both.at(self, seat: Seat) -> edit T {
  if seat == :you { @you } else { @rival }
}

pub fn seated<T>(seat: Seat, take own: T, take other: T) -> Both<T> {
  if seat == :you { Both { you: own, rival: other } } else { Both { you: other, rival: own } }
}

// One value for each mat.
pub data PerMat<T> { sun: T, moon: T, star: T }
pub PerMat<T: Json> is Json

pub fn PerMat.at(self, mat: Mat) -> edit T {
  match mat {
    :sun => @sun
    :moon => @moon
    :star => @star
  }
}

pub fn per_mat<T>(value_for: fn(Mat) -> T) -> PerMat<T> {
  PerMat { sun: value_for(:sun), moon: value_for(:moon), star: value_for(:star) }
}
