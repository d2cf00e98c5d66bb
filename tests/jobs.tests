// All that a caller passes to get a plan, for tests.

import /noise { Scene }
import /src/action_plan { ActionPlan }
import /src/census { Homes }
import /src/decibels { Indicator }
import /src/input { Building, Listener, Segment }
import /src/measures { Measure }
import /src/records { number_of }

pub data Job {
  segments: List<Segment>,
  buildings: List<Building> = [],
  reach: F64 = 500.0,
  points: List<Listener>,
  homes: List<Homes>,
  indicator: Indicator = :night,
  limit: Int = 500,
  measures: List<Measure> = [],
  budget: Int = 9,
}

pub fn Job.plan(self) -> ActionPlan {
  Scene.new(@segments, @buildings, [], @reach)
    .plan(@points, @homes, number_of(@indicator), @limit, @measures, @budget)
}
