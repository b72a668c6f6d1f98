// What the sensors report.

pub table Sensor | title: Str    | unit: Str | places: Size | device: Str {
  temperature    | "Temperature" | "°C"      | 1            | "temperature probe"
  flow           | "Flow"        | "L/min"   | 1            | "flow meter"
  conductivity   | "Strength"    | "mS/cm"   | 2            | "conductivity probe"
}

pub type Value = F64 where it.is_finite()

// A sensor that has failed may write this, or less, in place of a blank.
pub const dead_value = -999.0

// One row of the log. A value is none if its sensor didn't give a number.
pub data Reading { temperature: Value?, flow: Value?, conductivity: Value? }

pub fn Reading.value(self, sensor: Sensor) -> Value? {
  match sensor {
    :temperature => @temperature
    :flow => @flow
    :conductivity => @conductivity
  }
}

pub fn Reading.is_complete(self) -> Bool { Sensor.all.all(sensor => @value(sensor) is not none) }
