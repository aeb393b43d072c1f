# Our week. Names of people and places are single words.

# Minutes from door to door. Every place needs a time to Home.
travel Home School 10
travel Home Nursery 15
travel Home Office 30
travel Home Clinic 20
travel Home Cottage 25
travel Home Pool 15
travel School Nursery 10
travel School Office 25
travel School Clinic 15
travel School Cottage 20
travel School Pool 10
travel Nursery Office 20
travel Nursery Clinic 20
travel Nursery Cottage 25

# Work can be given up. A meeting is fixed, unless `moves` says where else it could go.
parent Ana
  work    Mon,Wed,Fri 8:00-14:45 Office
  work    Tue,Thu 9:15-17:30 Office
  meeting Tue 14:00-17:00 Office Board meeting
  meeting Wed 14:30-15:30 Office Design review
    moves Wed,Thu 10:00-14:00
  meeting Thu 19:00-21:30 Office Client dinner

parent Ben
  work    Mon,Wed,Fri 9:00-17:30 Clinic
  work    Tue 8:00-16:30 Clinic
  work    Thu 8:00-15:00 Home
  meeting Tue 13:00-15:00 Clinic Patients
  meeting Thu 19:30-20:30 Home Study group
    moves Mon-Thu 19:30-21:30
  meeting Fri 7:30-9:00 Clinic Ward round

# `extends` gives the longest day that could be booked.
child Mia
  attends Mon-Fri 8:45-15:15 School
    extends Mon-Thu 8:00-17:00
  attends Sat 10:00-11:00 Pool Swimming class

child Leo
  attends Mon-Fri 8:30-16:30 Nursery
    extends Mon-Fri 7:30-18:00

# A helper has a name and a place to start from, and does nothing until you ask.
helper Gran Cottage
  offers  Tue,Thu 13:00-21:30
  offers  Fri 6:30-12:00
