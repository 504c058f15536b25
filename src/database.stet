// The tables. The tests check every statement in the program against them.
import server/db
import server/db_rules
import server/idempotency_sql

pub type Migrations {}

// At startup the server runs any of these that it hasn't run before. To change a table, add a step
// at the end, and never edit one that has run.
pub Migrations is db.Schema {
  steps = [
    // Another app has another id, so neither starts on the other's database. Only change it if you
    // copy this project to begin a new app.
    db.app_id("9ae5a1f16c3c0eb4"),
    idempotency_sql.create_table,
    db.step(
      "create_account",
      """
        create table account (
          id bigserial primary key,
          name text not null,
          role text not null,
          token_hash bytea unique);
        insert into account (name, role) values ('admin', 'manager')
        """,
    ),
    db.step(
      "create_building",
      "create table building (id bigserial primary key, name text not null unique)",
    ),
    db.step(
      "create_meter",
      """
        create table meter (
          id bigserial primary key,
          building_id bigint not null references building,
          name text not null,
          unit text not null,
          charges text[] not null,
          first_day date not null,
          last_day date check (last_day >= first_day),
          serial text not null,
          digits integer not null,
          multiplier integer not null,
          start integer not null,
          unique (building_id, name))
        """,
    ),
    db.step(
      "create_reading",
      """
        create table reading (
          meter_id bigint not null references meter,
          day date not null,
          value integer not null,
          new_device jsonb,
          entered_by bigint not null references account,
          primary key (meter_id, day))
        """,
    ),
    db.step(
      "create_utility",
      """
        create table utility (id bigserial primary key, name text not null unique)
        """,
    ),
    db.step(
      "create_bill",
      """
        create table bill (
          id bigserial primary key,
          building_id bigint not null references building,
          utility_id bigint not null references utility,
          number text not null,
          issued_on date not null,
          is_correction boolean not null,
          cancels bigint[] not null,
          total numeric(15, 2) not null,
          status text not null default 'pending',
          entered_by bigint not null references account,
          decided_by bigint references account);
        create index bill_by_building on bill (building_id, id);
        create table line (
          id bigserial primary key,
          bill_id bigint not null references bill,
          meter_id bigint not null references meter,
          kind text not null,
          first_day date not null,
          last_day date not null check (last_day >= first_day),
          is_estimated boolean not null,
          quantity numeric(15, 3),
          rate numeric(15, 6),
          amount numeric(15, 2) not null);
        create index line_by_bill on line (bill_id);
        create index line_by_meter on line (meter_id, last_day)
        """,
    ),
    db.step(
      "add_supersession",
      """
        create extension if not exists btree_gist;
        alter table line
          add stands boolean not null default false,
          add superseded_by bigint references bill,
          add reason text,
          add constraint superseded_for_a_reason check ((superseded_by is null) = (reason is null)),
          add constraint no_day_approved_twice exclude using gist (
            meter_id with =, kind with =, daterange(first_day, last_day, '[]') with &&
          ) where (stands)
        """,
    ),
    db_rules.always(
      "approved_lines_stand",
      "line",
      """
        stands = (superseded_by is null and exists (
          select 1 from bill where bill.id = line.bill_id and bill.status = 'approved'))
        """,
    ),
    db_rules.on_update("decision_is_final", "bill", "old.status = 'pending'"),
    db.step(
      "create_payment",
      """
        create table payment (
          id bigserial primary key,
          bill_id bigint not null references bill,
          amount numeric(15, 2) not null check (amount <> 0),
          paid_on date not null,
          reference text not null,
          entered_by bigint not null references account,
          unique (bill_id, reference))
        """,
    ),
    db_rules.on_insert(
      "only_approved_are_paid",
      "payment",
      """
        exists (select 1 from bill where bill.id = new.bill_id and bill.status = 'approved')
        """,
    ),
    db_rules.on_update("payment_is_never_changed", "payment", "false"),
    db_rules.on_delete("payment_is_never_deleted", "payment", "false"),

    // The queries that pick bills and lines take it that a bill only names its own building's
    // meters and its own utility's bills. access.stet fixes the columns that say so.
    db_rules.on_insert(
      "bill_is_entered_whole",
      "bill",
      """
        new.status = 'pending'
        and new.total = (select coalesce(sum(amount), 0) from line where line.bill_id = new.id)
        """,
    ),
    db_rules.on_insert(
      "cancels_its_own_earlier_bills",
      "bill",
      """
        cardinality(new.cancels) = (
          select count(*) from bill was
          where was.building_id = new.building_id and was.utility_id = new.utility_id
            and was.id = any(new.cancels) and (was.issued_on, was.id) < (new.issued_on, new.id))
        """,
    ),
    db_rules.on_insert(
      "line_is_for_its_building",
      "line",
      """
        exists (
          select 1 from bill, meter
          where bill.id = new.bill_id and meter.id = new.meter_id
            and bill.building_id = meter.building_id and bill.status = 'pending')
        """,
    ),
    db_rules.on_delete("bill_is_never_deleted", "bill", "false"),
    db_rules.on_delete("line_is_never_deleted", "line", "false"),
    db_rules.on_update(
      "only_a_manager_approves",
      "bill",
      """
        new.status <> 'approved' or exists (
          select 1 from account where account.id = new.decided_by and account.role = 'manager')
        """,
    ),

    // A part can be all that a family has left to pay, or holds, so it can be any Money.
    db.step(
      "create_settlement",
      """
        create table settlement (
          id bigserial primary key,
          building_id bigint not null references building,
          utility_id bigint not null references utility,
          amount numeric(15, 2) not null,
          paid_on date not null,
          reference text not null,
          entered_by bigint not null references account);
        create index settlement_by_building on settlement (building_id, id);
        alter table payment
          add settlement_id bigint references settlement,
          alter amount type numeric(19, 2);
        create index payment_by_settlement on payment (settlement_id)
        """,
    ),
    db.step(
      "add_reversal",
      """
        alter table settlement
          add reversed_on date,
          add reversed_by bigint references account,
          add constraint reversed_by_someone check ((reversed_on is null) = (reversed_by is null));
        alter table payment add is_reversal boolean not null default false
        """,
    ),
    db_rules.always(
      "parts_add_up",
      "settlement",
      """
        amount = (
          select sum(amount) from payment where settlement_id = settlement.id and not is_reversal)
        """,
    ),
    db_rules.on_insert(
      "part_is_for_its_settlement",
      "payment",
      """
        new.settlement_id is null or exists (
          select 1 from settlement, bill
          where settlement.id = new.settlement_id and bill.id = new.bill_id
            and bill.building_id = settlement.building_id and bill.utility_id = settlement.utility_id
            and new.reference = settlement.reference
            and new.is_reversal = (settlement.reversed_on is not null))
        """,
    ),
    db_rules.on_update("reversal_is_final", "settlement", "old.reversed_on is null"),
    db_rules.always(
      "reversal_undoes_each_part",
      "settlement",
      """
        reversed_on is null or not exists (
          select 1 from payment where settlement_id = settlement.id
          group by bill_id having sum(amount) <> 0)
        """,
    ),

    // This rule takes over from a unique key, which couldn't leave out reversed settlements.
    db.step(
      "index_payment_by_bill",
      "create index payment_by_bill on payment (bill_id, reference)",
    ),
    db_rules.on_insert(
      "reference_is_used_once",
      "payment",
      """
        not exists (
          select 1 from payment other left join settlement on settlement.id = other.settlement_id
          where other.bill_id = new.bill_id and other.reference = new.reference
            and other.id <> new.id and settlement.reversed_on is null)
        """,
    ),
    db.step(
      "free_reversed_references",
      "alter table payment drop constraint payment_bill_id_reference_key",
    ),

    // A pending bill can be paid too, though not by a settlement.
    db_rules.on_insert(
      "bill_is_payable",
      "payment",
      """
        exists (
          select 1 from bill
          where bill.id = new.bill_id
            and (bill.status = 'approved' or (bill.status = 'pending' and new.settlement_id is null)))
        """,
    ),
    db_rules.drop("only_approved_are_paid"),
    db_rules.on_update(
      "rejected_bill_holds_nothing",
      "bill",
      """
        new.status <> 'rejected'
        or 0 = (select coalesce(sum(amount), 0) from payment where payment.bill_id = new.id)
        """,
    ),
  ]
}
